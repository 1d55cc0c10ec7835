// What a plan shows on one monitor, whichever blocks and overlays it uses.

import ../../planes { Area, Arrangement, Image, Monitor, MonitorId, Plan, Side }

// All that the chip is told of a lifted layer.
pub data Lifted { image: Image, area: Area, side: Side }

pub data View { monitor: Monitor? = none, lifted: List<Lifted> = [], has_background: Bool = false }

pub fn view_of(plan: Plan, wanted: Arrangement, id: MonitorId) -> View {
  var lifted = List<Lifted>()
  for at, layer in wanted.layers {
    side = plan.side_of(id, at) else continue
    lifted.push(Lifted { image: layer.image, area: layer.area, side })
  }

  View { monitor: wanted.monitors[id], lifted, has_background: plan.reads_background(id) }
}
