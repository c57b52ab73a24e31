// How the counter is laid out before anything is thrown.
import math { pi }
import ./collision { Pot }
import ./kitchen { Kitchen }
import ./spills { Liquid }
import ./top { Top }
import ./towel { Towel }
import ./vector { Vector, polar, xy }

pub fn on_a_break() -> Kitchen {
  var kitchen = Kitchen(top: Top { towel: Towel(xy(164.0, 21.0)) }, pots: [pot(88.0, 15.0, 12.0)])
  splash(edit kitchen, :water, [xy(52.0, 36.0), xy(92.0, 32.0), xy(122.0, 46.0)], 7.0)
  splash(edit kitchen, :oil, [xy(68.0, 74.0), xy(104.0, 80.0), xy(138.0, 66.0)], 6.0)
  splash(edit kitchen, :sauce, [xy(176.0, 72.0), xy(184.0, 66.0), xy(186.0, 54.0)], 4.5)
  kitchen.serve(:peas, xy(28.0, 42.0))
  kitchen.serve(:ravioli, xy(36.0, 69.0))
  kitchen.serve(:custard, xy(160.0, 21.0))
  kitchen
}

fn pot(x: F64, y: F64, radius: F64) -> Pot { Pot { center: xy(x, y), radius } }

// A streak that bends toward the middle point of its curve. It swells and thins as a real one
// would, and has a few drops beside it.
fn splash(edit kitchen: Kitchen, liquid: Liquid, curve: [Vector; 3], width: F64) {
  steps = 48
  for step in 0..=steps {
    t = F64(step) / F64(steps)
    spot =
      curve[0] * ((1.0 - t) * (1.0 - t)) + curve[1] * (2.0 * t * (1.0 - t)) + curve[2] * (t * t)
    radius = width * (0.55 + 0.45 * (pi * t).sin() + 0.08 * (spot.x * 0.31 + spot.y * 0.2).sin())
    kitchen.top.spills.pour(liquid, spot, spot, radius)
    if step % 12 == 0 {
      drop = spot + polar(radius + 3.5, (curve[2] - curve[0]).angle() + pi - F64(step) * 0.19)
      kitchen.top.spills.pour(liquid, drop, drop, 1.2 + F64(step % 5) * 0.15)
    }
  }
}
