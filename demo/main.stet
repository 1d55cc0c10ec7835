// Drives three simulated 4K monitors through a few scenes, while memory pauses as often as it may.

import ../planes { Area, Arrangement, Driver, Image, Layer, Mode, Monitor, Plan }
import ../registers { Registers }
import ../samples { sample_chip, ultra_hd_60 }
import ../simulator { Simulator }

const monitor_names = ["left", "middle", "right"]

data Window { name: Text, layer: Layer }

fn still(name: Str, area: Area) -> Window {
  image = Image { address: 0x4000_0000, width: area.width, height: area.height }
  Window { name, layer: Layer { image, area } }
}

fn film(x: Int) -> Window {
  image = Image { address: 0x5000_0000, width: 640, height: 360, format: :yuyv }
  area = Area { x, y: 200, width: 3200, height: 1800 }
  Window { name: "film", layer: Layer { image, area, motion: :moving(24) } }
}

fn cursor(x: Int) -> Window {
  image = Image { address: 0x6000_0000, width: 64, height: 64 }
  area = Area { x, y: 900, width: 64, height: 64 }
  Window { name: "cursor", layer: Layer { image, area, motion: :cursor } }
}

fn desk(windows: [Window], mode: Mode) -> Arrangement {
  left = Monitor { mode, background: 0x1000_0000 }
  middle = Monitor { mode, background: 0x2000_0000, x: mode.width }
  right = Monitor { mode, background: 0x3000_0000, x: 2 * mode.width }
  Arrangement { monitors: [left, middle, right], layers: windows.map(window => window.layer) }
}

fn print_placement(plan: Plan, wanted: Arrangement, windows: [Window]) {
  for id, slot in wanted.monitors {
    monitor = slot else continue
    var places = List<Text>()
    for at, window in windows {
      if not window.layer.area.overlaps(monitor.area()) { continue }
      places.push(match plan.overlay_of(id, at) {
        some(overlay) => "{window.name} on overlay {overlay}"
        none => "{window.name} in the background"
      })
    }

    if not places.is_empty() {
      Console.print("  {monitor_names[id].pad_end(7)}{places.join(", ")}")
    }
  }
}

// A character for each block: a letter for a monitor's background, or an overlay's number.
fn print_queue(plan: Plan) {
  var owners = List.filled(sample_chip.blocks, u8('.'))
  for id in 0..3 {
    for stream in plan.streams(id) {
      for block, edit owner in owners {
        if (stream.share >> block) & 1 == 1 { owner = "01234567LMR"[stream.plane] }
      }
    }
  }

  Console.print("  queue  {owners.utf8_lossy()}")
}

fn show(
  edit driver: Driver,
  edit chip: Simulator,
  title: Str,
  windows: [Window],
  mode: Mode = ultra_hd_60,
) {
  Console.print(title)
  wanted = desk(windows, mode)
  earlier = chip.writes
  plan = driver.check(wanted) catch refusal {
    Console.print("  refused: {refusal}\n  {chip.writes - earlier} register writes\n")
    return
  }

  // A real caller would draw here, in each background that the plan reads, unless the monitor's
  // area, the steps and their images' pixels are all as they were (README.md, "When to redraw").
  print_placement(plan, wanted, windows)
  print_queue(plan)

  with Registers = edit chip { driver.commit(plan) }
  var milliseconds = 0
  while not [0, 1, 2].all(id => driver.is_showing(id)) {
    chip.run(1000)
    milliseconds += 1
    with Registers = edit chip { driver.advance() }
  }

  Console.print("  {chip.writes - earlier} register writes, on screen after {milliseconds} ms\n")
}

fn main() -> u8 {
  var driver = Driver(sample_chip), chip = Simulator(sample_chip)
  editor = still("editor", Area { x: 4000, y: 100, width: 3000, height: 1900 })
  menu = still("menu", Area { x: 8200, y: 300, width: 400, height: 600 })
  dialog = still("dialog", Area { x: 7800, y: 600, width: 3600, height: 1000 })
  faster = Mode { ..ultra_hd_60, pixel_clock: 2 * ultra_hd_60.pixel_clock }

  show(edit driver, edit chip, "A film plays.", [editor, film(300), cursor(5000)])
  show(edit driver, edit chip, "The cursor moves.", [editor, film(300), cursor(5020)])

  moved = film(8000)
  show(edit driver, edit chip, "The film takes its scaler to the right.", [
    editor,
    moved,
    cursor(8300),
  ])
  show(edit driver, edit chip, "A menu covers it.", [editor, moved, menu, cursor(8300)])
  show(edit driver, edit chip, "So does a dialog that's too costly to lift.", [
    editor,
    moved,
    dialog,
    cursor(8300),
  ])
  show(edit driver, edit chip, "All three monitors ask for 120 Hz.", [editor], faster)

  if chip.fault is some(fault) {
    Console.print("The chip reported a fault: {fault.name}")
    return 1
  }

  Console.print("No queue ran dry, and no two shares ever overlapped.")
  0
}
