// The tickets on the rail, and how each is judged.
import ./kitchen { Kitchen }
import ./plate { Plate }
import ./vector { Vector, xy }

// `par` is the most moves that still earn a star for speed. A move is a skim or a pull of the
// towel.
pub table Order | title: Str      | par: Int | brief: Str {
  on_a_break    | "On a break"    | 0        | "Nobody's watching."
  dry_run       | "Dry run"       | 1        | "Pull the plate back and let go. Stop it wholly inside the lamp's ring."
  wet_side      | "Wet side"      | 1        | "Water under one side shoulders a plate away. From here on you see only part of the path."
  oil_slick     | "Oil slick"     | 1        | "A plate hardly slows on oil, and the edge is close. Go gently."
  old_trick     | "Old trick"     | 1        | "No plate goes out on a towel. Grab the towel, and snatch it away fast."
  round_the_pot | "Round the pot" | 1        | "A plate curls the way it spins, and the water will help."
  two_for_one   | "Two for one"   | 1        | "Knock the custard under one lamp, and let the ravioli glance off to the other."
  soft_landing  | "Soft landing"  | 2        | "Let the towel catch the plate, and then whip it out."
  full_house    | "Full house"    | 3        | "Three plates and three lamps. Each plate smears the way for the next."
}

pub const lamp_radius = 18.0

// The heat lamps, each of which needs a plate under it.
pub fn Order.lamps(self) -> List<Vector> {
  match self {
    :on_a_break => []
    :dry_run => [xy(150.0, 38.0)]
    :wet_side => [xy(166.0, 24.0)]
    :oil_slick => [xy(180.0, 56.0)]
    :old_trick => [xy(121.0, 44.0), xy(159.0, 44.0)]
    :round_the_pot => [xy(173.0, 40.0)]
    :two_for_one => [xy(98.0, 62.0), xy(170.0, 24.0)]
    :soft_landing => [xy(163.0, 56.0)]
    :full_house => [xy(146.0, 20.0), xy(180.0, 42.0), xy(148.0, 65.0)]
  }
}

// Whether the forecast runs all the way to where the plate will stop.
pub fn Order.shows_landing(self) -> Bool { self is :on_a_break | :dry_run }

pub fn Order.next(self) -> Order? { Order.all.get(Int(self) + 1) }

pub type Stars = Int where 0 <= it <= 3

pub data Score { is_clean: Bool, is_quick: Bool }

pub fn Score.stars(self) -> Stars {
  1 + (if @is_clean { 1 } else { 0 }) + (if @is_quick { 1 } else { 0 })
}

pub type Verdict = waiting | smashed | served(Score)

pub fn judge(order: Order, kitchen: Kitchen, moves: Int) -> Verdict {
  // An order never goes out with a plate that's broken or still moving.
  claim if result is :served(_) {
    every plate in kitchen.plates { not plate.is_broken and plate.motion.is_still() }
  }

  if order == :on_a_break { return :waiting }
  if kitchen.plates.any(plate => plate.is_broken) { return :smashed }
  if not kitchen.is_at_rest() or not order.lamps().all(lamp => is_filled(lamp, kitchen)) {
    return :waiting
  }

  :served(Score { is_clean: is_clean(kitchen), is_quick: moves <= order.par })
}

pub fn is_filled(lamp: Vector, kitchen: Kitchen) -> Bool {
  kitchen.plates.any(candidate => is_under(candidate, lamp) and not is_on_towel(candidate, kitchen))
}

fn is_under(candidate: Plate, lamp: Vector) -> Bool {
  not candidate.is_broken and candidate.center.distance_to(lamp) + plate.radius <= lamp_radius
}

fn is_on_towel(candidate: Plate, kitchen: Kitchen) -> Bool {
  towel = kitchen.top.towel else return false
  candidate.covers(towel.area().nearest(candidate.center))
}

fn is_clean(kitchen: Kitchen) -> Bool {
  kitchen.morsels.all(morsel => morsel.place is :on_plate(_, _))
    and not kitchen.sauce.any(dab => dab.has_dripped)
}
