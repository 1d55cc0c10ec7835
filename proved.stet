// The laws that take several calls to state. They're only here to be proved, and each subject has a
// file in laws/: how a pixel looks, when to redraw, how a changeover ends, and how a queue lasts.

part laws/pixels, laws/redraws, laws/changeovers, laws/queues
part driver/proofs/looks

import ./driver/plan { is_blended_before, level_of }
import ./driver/queue
import ./driver/selection
import ./driver/setup { Setup, Stream }
import ./hardware/fifo { Fifo, refill_rate }
import ./model/arrangement { shown_part }
import ./model/chip { Chip, max_overlays }
import ./planes {
  Area, Arrangement, Driver, Image, Mode, Monitor, MonitorId, Plan, Side, all_had_latched,
}
import ./registers { Address, Registers, register_count }
