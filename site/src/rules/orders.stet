// The tickets on the rail, and how each is judged.
import ./counter { Area, worktop }
import ./kitchen { Kitchen }
import ./motion { Motion }
import ./plate { Plate }
import ./top { Top }
import ./vector { Vector, xy }
import ./wobble { Wobble }

part proofs/orders

// `par` is the most moves that still earn a star for speed. A move is a skim or a pull of the
// towel.
pub table Order | title: Str      | par: Int | brief: Str {
  on_a_break    | "On a break"    | 0        | "Nobody's watching."
  dry_run       | "Dry run"       | 1        | "Pull the plate back and let go. Stop it wholly inside the lamp's ring."
  wet_side      | "Wet side"      | 1        | "Water under one side shoulders a plate away. From here on you see only part of the path."
  oil_slick     | "Oil slick"     | 1        | "A plate hardly slows on oil, and the edge is close. Go gently."
  old_trick     | "Old trick"     | 1        | "No plate goes out on a towel. Grab the towel, and snatch it away fast."
  round_the_pot | "Round the pot" | 1        | "A plate curls the way it spins, and the water will help."
  two_for_one   | "Two for one"   | 1        | "Knock the custard under one lamp, and let the ravioli glance off to the other."
  soft_landing  | "Soft landing"  | 2        | "Let the towel catch the plate, and then whip it out."
  full_house    | "Full house"    | 3        | "Three plates and three lamps. Each plate smears the way for the next."
}

pub const lamp_radius = 18.0

// The heat lamps, each of which needs a plate under it.
pub fn Order.lamps(self) -> List<Vector> {
  // Every ticket has a ring. Each is on the counter, and too far from the others to share a plate.
  claim result.is_empty() == (self == :on_a_break)
  claim every lamp in result { worktop.has(lamp) }
  claim every later in 0..result.size {
    every earlier in 0..later {
      result[earlier].distance_to(result[later]) > 2.0 * lamp_radius
    }
  }

  match self {
    :on_a_break => []
    :dry_run => [xy(150.0, 38.0)]
    :wet_side => [xy(166.0, 24.0)]
    :oil_slick => [xy(180.0, 56.0)]
    :old_trick => [xy(121.0, 44.0), xy(159.0, 44.0)]
    :round_the_pot => [xy(173.0, 40.0)]
    :two_for_one => [xy(98.0, 62.0), xy(170.0, 24.0)]
    :soft_landing => [xy(163.0, 56.0)]
    :full_house => [xy(146.0, 20.0), xy(180.0, 42.0), xy(148.0, 65.0)]
  }
}

// Whether the forecast runs all the way to where the plate will stop.
pub fn Order.shows_landing(self) -> Bool { self is :on_a_break | :dry_run }

pub fn Order.next(self) -> Order? { Order.all.get(Int(self) + 1) }

// What a try is judged by. A break has no lamps, and a ticket that's just been written has no par.
pub data Goal { lamps: List<Vector>, par: Int? }

pub fn Order.goal(self) -> Goal {
  claim identical(result.lamps, @lamps()) and result.par == @par

  Goal { lamps: @lamps(), par: @par }
}

pub type Stars = Int where 0 <= it <= 3

pub data Score { is_clean: Bool, is_quick: Bool }

pub fn Score.stars(self) -> Stars {
  // Being served earns one star, spilling nothing another, and keeping to par another.
  claim result == match (@is_clean, @is_quick) {
    (true, true) => 3
    (true, false) | (false, true) => 2
    (false, false) => 1
  }

  1 + (if @is_clean { 1 } else { 0 }) + (if @is_quick { 1 } else { 0 })
}

pub type Verdict = waiting | smashed | served(Score)

pub fn judge(goal: Goal, kitchen: Kitchen, moves: Int) -> Verdict {
  // A ticket is lost just when a plate has broken. Otherwise it's served just when everything has
  // stopped and every ring is filled. A break is never judged.
  spec is_ticket = goal.lamps.size > 0
  spec is_lost = any plate in kitchen.plates { plate.is_broken() }
  spec is_done = has_stopped(kitchen) and every lamp in goal.lamps { is_filled(lamp, kitchen) }
  claim (result is :smashed) == (is_ticket and is_lost)
  claim (result is :served(_)) == (is_ticket and is_done and not is_lost)

  // Where there's no par, a clean try sets it, and so keeps to it. No other try does.
  claim if result is :served(score) {
    score.is_clean == not has_spilled(kitchen)
      and score.is_quick == (if goal.par is some(par) { moves <= par } else { score.is_clean })
  }

  if goal.lamps.is_empty() { return :waiting }
  if kitchen.plates.any(plate => plate.is_broken()) { return :smashed }
  if not kitchen.is_at_rest() or not goal.lamps.all(lamp => is_filled(lamp, kitchen)) {
    return :waiting
  }

  is_quick = if goal.par is some(par) { moves <= par } else { is_clean(kitchen) }
  :served(Score { is_clean: is_clean(kitchen), is_quick })
}

spec fn has_stopped(kitchen: Kitchen) -> Bool {
  kitchen.top.is_still()
    and (every plate in kitchen.plates {
      plate.motion == Motion {} and plate.lurch == Motion {} and plate.hand is :off
    })
    and (every morsel in kitchen.morsels {
      morsel.wobble == Wobble {} and match morsel.place {
        :on_plate(_, perch) => perch.slip is none
        :on_counter(loose) | :on_floor(loose) => loose.velocity == Vector {}
      }
    })
    and (every dab in kitchen.sauce { dab.has_dripped or dab.perch.slip is none })
}

spec fn has_spilled(kitchen: Kitchen) -> Bool {
  (any morsel in kitchen.morsels { morsel.place is :on_counter(_) | :on_floor(_) })
    or (any dab in kitchen.sauce { dab.has_dripped })
}

// A plate's radius is 11 cm and a ring's is 18. Rounding may decide the last hundredth of a
// millimeter.
spec fn is_wholly_in_ring(candidate: Plate, lamp: Vector, top: Top) -> Bool {
  not candidate.is_broken() and every spot: Vector {
    if is_within(spot, 10.999, candidate.center) {
      is_within(spot, 18.0, lamp) and not top.has_towel_at(spot)
    }
  }
}

spec fn is_well_placed(candidate: Plate, lamp: Vector, top: Top) -> Bool {
  not candidate.is_broken() and is_within(candidate.center, 6.999, lamp) and every spot: Vector {
    if is_within(spot, 11.001, candidate.center) { not top.has_towel_at(spot) }
  }
}

spec fn is_within(spot: Vector, reach: F64, center: Vector) -> Bool {
  (x, y) = (spot.x - center.x, spot.y - center.y)
  x.abs() <= 20.0 and y.abs() <= 20.0 and x * x + y * y <= reach * reach
}

pub fn is_filled(lamp: Vector, kitchen: Kitchen) -> Bool {
  // A ring is filled only by a plate that has no part outside it or over the towel, and any plate
  // that's placed so does fill it.
  claim if result and worktop.has(lamp) {
    any candidate in kitchen.plates { is_wholly_in_ring(candidate, lamp, kitchen.top) }
  }

  claim every candidate in kitchen.plates {
    if worktop.has(lamp) and is_well_placed(candidate, lamp, kitchen.top) { result }
  }

  prove every candidate in kitchen.plates {
    if worktop.has(lamp) and is_under(candidate, lamp) and not is_on_towel(candidate, kitchen) {
      is_wholly_in_ring(candidate, lamp, kitchen.top)
    }
  } by {
    fills_wholly(candidate, lamp, kitchen)
  }

  prove every candidate in kitchen.plates {
    if worktop.has(lamp) and is_well_placed(candidate, lamp, kitchen.top) {
      is_under(candidate, lamp) and not is_on_towel(candidate, kitchen)
    }
  } by {
    fills_if_well_placed(candidate, lamp, kitchen)
  }

  kitchen.plates.any(candidate => is_under(candidate, lamp) and not is_on_towel(candidate, kitchen))
}

fn is_under(candidate: Plate, lamp: Vector) -> Bool {
  not candidate.is_broken() and candidate.center.distance_to(lamp) + plate.radius <= lamp_radius
}

fn is_on_towel(candidate: Plate, kitchen: Kitchen) -> Bool {
  towel = kitchen.top.towel else return false
  candidate.covers(towel.area().nearest(candidate.center))
}

fn is_clean(kitchen: Kitchen) -> Bool {
  kitchen.morsels.all(morsel => morsel.place is :on_plate(_, _))
    and not kitchen.sauce.any(dab => dab.has_dripped)
}
