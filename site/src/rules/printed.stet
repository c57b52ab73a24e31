// How the counter is set up for a break and for each of the eight tickets, before anything is
// thrown.
import math { pi }
import ./collision { Pot }
import ./kitchen { Kitchen }
import ./orders { Order }
import ./spills { Liquid }
import ./top { Top }
import ./towel { Towel }
import ./vector { Vector, polar, xy }

pub fn set_up(order: Order) -> Kitchen {
  match order {
    :on_a_break => on_a_break()
    :dry_run => dry_run()
    :wet_side => wet_side()
    :oil_slick => oil_slick()
    :old_trick => old_trick()
    :round_the_pot => round_the_pot()
    :two_for_one => two_for_one()
    :soft_landing => soft_landing()
    :full_house => full_house()
  }
}

fn on_a_break() -> Kitchen {
  var kitchen = Kitchen(top: with_towel(164.0, 21.0), pots: [pot(88.0, 13.0, 11.0)])
  splash(edit kitchen, :water, [xy(52.0, 36.0), xy(92.0, 32.0), xy(122.0, 46.0)], 7.0)
  splash(edit kitchen, :oil, [xy(68.0, 74.0), xy(104.0, 80.0), xy(138.0, 66.0)], 6.0)
  splash(edit kitchen, :sauce, [xy(176.0, 72.0), xy(184.0, 66.0), xy(186.0, 54.0)], 4.5)
  kitchen.add_plate(:peas, xy(28.0, 42.0))
  kitchen.add_plate(:ravioli, xy(36.0, 69.0))
  kitchen.add_plate(:custard, xy(160.0, 21.0))
  kitchen
}

fn dry_run() -> Kitchen {
  var kitchen = Kitchen()
  kitchen.add_plate(:peas, xy(30.0, 50.0))
  kitchen
}

fn wet_side() -> Kitchen {
  var kitchen = Kitchen()
  splash(edit kitchen, :water, [xy(52.0, 58.0), xy(108.0, 60.0), xy(150.0, 42.0)], 9.0)
  kitchen.add_plate(:ravioli, xy(28.0, 50.0))
  kitchen
}

fn oil_slick() -> Kitchen {
  var kitchen = Kitchen()
  splash(edit kitchen, :oil, [xy(66.0, 30.0), xy(104.0, 34.0), xy(150.0, 52.0)], 15.0)
  kitchen.add_plate(:custard, xy(28.0, 26.0))
  kitchen
}

fn old_trick() -> Kitchen {
  var kitchen = Kitchen(top: with_towel(140.0, 44.0))
  kitchen.add_plate(:custard, xy(123.0, 44.0))
  kitchen.add_plate(:peas, xy(157.0, 44.0))
  kitchen
}

fn round_the_pot() -> Kitchen {
  var kitchen = Kitchen(pots: [pot(96.0, 60.0, 13.0)])
  splash(edit kitchen, :water, [xy(72.0, 24.0), xy(116.0, 12.0), xy(158.0, 28.0)], 8.0)
  kitchen.add_plate(:ravioli, xy(28.0, 48.0))
  kitchen
}

fn two_for_one() -> Kitchen {
  var kitchen = Kitchen()
  splash(edit kitchen, :oil, [xy(120.0, 38.0), xy(134.0, 34.0), xy(148.0, 26.0)], 8.0)
  kitchen.add_plate(:ravioli, xy(28.0, 44.0))
  kitchen.add_plate(:custard, xy(104.0, 42.0))
  kitchen
}

fn soft_landing() -> Kitchen {
  var kitchen = Kitchen(top: with_towel(168.0, 56.0), pots: [pot(104.0, 72.0, 10.0)])
  splash(edit kitchen, :oil, [xy(50.0, 26.0), xy(92.0, 30.0), xy(132.0, 48.0)], 13.0)
  kitchen.add_plate(:peas, xy(26.0, 22.0))
  kitchen
}

fn full_house() -> Kitchen {
  var kitchen = Kitchen()
  splash(edit kitchen, :water, [xy(58.0, 36.0), xy(88.0, 28.0), xy(122.0, 32.0)], 7.0)
  splash(edit kitchen, :oil, [xy(66.0, 70.0), xy(94.0, 76.0), xy(120.0, 68.0)], 8.0)
  splash(edit kitchen, :sauce, [xy(104.0, 50.0), xy(114.0, 52.0), xy(126.0, 48.0)], 4.5)
  kitchen.add_plate(:peas, xy(32.0, 42.0))
  kitchen.add_plate(:custard, xy(24.0, 16.0))
  kitchen.add_plate(:ravioli, xy(24.0, 69.0))
  kitchen
}

fn with_towel(x: F64, y: F64) -> Top { Top { towel: Towel(xy(x, y)) } }

fn pot(x: F64, y: F64, radius: F64) -> Pot { Pot { center: xy(x, y), radius } }

// A streak that bends toward the middle point of its curve. It swells and thins as a real one
// would, and has a few drops beside it.
fn splash(edit kitchen: Kitchen, liquid: Liquid, curve: [Vector; 3], width: F64) {
  steps = 48
  for step in 0..=steps {
    t = F64(step) / F64(steps)
    spot =
      curve[0] * ((1.0 - t) * (1.0 - t)) + curve[1] * (2.0 * t * (1.0 - t)) + curve[2] * (t * t)
    radius = width * (0.55 + 0.45 * (pi * t).sin() + 0.08 * (spot.x * 0.31 + spot.y * 0.2).sin())
    kitchen.top.spills.pour(liquid, spot, spot, radius)
    if step % 12 == 0 {
      drop = spot + polar(radius + 3.5, (curve[2] - curve[0]).angle() + pi - F64(step) * 0.19)
      kitchen.top.spills.pour(liquid, drop, drop, 1.2 + F64(step % 5) * 0.15)
    }
  }
}
