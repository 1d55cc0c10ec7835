import ../driver/queue
import ../samples { sample_chip }

test "a queue refills from its threshold until it's full" {
  var fifo = Fifo { capacity: 10, threshold: 6, level: 8 }, levels = List<Int>()
  for _ in 0..8 {
    expect fifo.tick(4, 2)
    levels.push(fifo.level)
  }

  expect levels == [6, 4, 6, 8, 6, 4, 6, 8]
}

test "the driver's threshold is the lowest that outlasts a pause" {
  demand = queue.demand(sample_chip, 100)
  shortfall = each(0, 1)
  threshold = u32(demand.threshold - shortfall)
  var fifo = Fifo { capacity: demand.blocks * 4096, threshold, level: threshold }
  expect fifo.tick(refill_rate(sample_chip, 100), 100)
  for _ in 1..sample_chip.pause { expect fifo.tick(0, 100) }
  expect fifo.tick(0, 100) == (shortfall == 0)
}
