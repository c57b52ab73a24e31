// Peas and the other solid food. Each morsel is on a plate, the counter or the floor.
import ./collision { Pot }
import ./counter { room, worktop }
import ./grip { Perch, Surroundings, jolt, size_of }
import ./loose { Loose, is_floor, is_no_faster }
import ./plate { Plate }
import ./surface { gravity }
import ./top { Top }
import ./vector { Vector }
import ./wobble { Wobble }

// `grip` is the largest jolt that it can bear on a plate. `drag` is the share of the counter's
// friction that it feels.
pub table Food | label: Str | radius: F64 | grip: F64      | drag: F64 {
  pea          | "Peas"     | 0.85        | 0.07 * gravity | 0.7
  raviolo      | "Ravioli"  | 2.7         | 0.6 * gravity  | 4.0
  custard      | "Custard"  | 4.2         | 0.75 * gravity | 5.0
  fishcake     | "Fishcake" | 3.6         | 0.85 * gravity | 4.0
}

// A plate is flat out to here, and then slopes up to its rim, which pushes food back this hard.
pub const well_radius = 8.2
const rim_push = 2.0 * gravity

// Food loses speed slowly while it runs free, and quickly while it's pressed against something.
const free_drag = 1.2
const pressed_drag = 14.0

// How hard two morsels push each other apart, for each centimeter that they overlap.
const firmness = 14000.0

// Food in a heap can creep ever more slowly and never quite stop. So once it has slipped for this
// long on a still plate, it stalls at a speed that grows by this much each second. No one speed
// would do: a low one leaves some heaps creeping too long, and a high one cuts real rolls short.
const seconds_before_stalling = 1.5
const stall_speed_growth = 0.25

pub type Place = on_plate(index: Int, perch: Perch) | on_counter(Loose) | on_floor(Loose)

// Whether the place is really where its name says.
pub fn Place.is_real(self) -> Bool {
  match self {
    :on_plate(_, perch) => perch.spot.length() <= plate.radius
    :on_counter(loose) => worktop.has(loose.spot)
    :on_floor(loose) => is_floor(loose.spot)
  }
}

pub fn Place.is_supported_by(self, plates: [Plate]) -> Bool {
  :on_plate(index, _) = self else return true
  0 <= index < plates.size and not plates[index].is_broken()
}

pub type Morsel {
  pub readonly food: Food,
  pub readonly place: Place,
  pub readonly wobble: Wobble = Wobble {},
  // For how many seconds it has gone on slipping since its plate stopped.
  pub readonly lingering: F64 = 0.0,
}
  claim @place.is_real()

// A morsel that would miss the plate goes in the middle.
pub fn Morsel.new(food: Food, index: Int, spot: Vector) -> Morsel {
  claim result.food == food and result.place is :on_plate(on, _) and on == index

  perch = Perch { spot: if spot.length() <= plate.radius { spot } else { Vector {} } }
  Morsel { food, place: :on_plate(index, perch) }
}

pub fn Morsel.is_at_rest(self) -> Bool {
  @wobble.is_still() and match @place {
    :on_plate(_, perch) => perch.slip is none
    :on_counter(loose) | :on_floor(loose) => loose.velocity.is_zero()
  }
}

// Whether it sits still on a whole plate whose jolt it can bear. This is the rule as the claims
// state it, so it doesn't share the test that the code uses.
pub spec fn Morsel.is_held_by(self, plates: [Plate]) -> Bool {
  :on_plate(index, perch) = @place else return false
  0 <= index < plates.size
    and not plates[index].is_broken()
    and perch.slip is none
    and not perch.is_overpowered(plates[index], @food.grip)
}

// Whether it's on a plate whose jolt is more than it can bear.
pub spec fn Morsel.is_shaken_by(self, plates: [Plate]) -> Bool {
  :on_plate(index, perch) = @place else return false
  0 <= index < plates.size and perch.is_overpowered(plates[index], @food.grip)
}

pub spec fn Morsel.is_holding(self) -> Bool { @place is :on_plate(_, perch) and perch.slip is none }

// The rule for taking hold again, between one step and the next. The wait counts only time spent
// slipping on a still plate. Until that's 1.5 seconds, the morsel has to have stopped dead.
pub spec fn Morsel.keeps_stall_rule(self, before: Morsel, plates: [Plate], seconds: F64) -> Bool {
  :on_plate(index, from) = before.place else return @lingering == 0.0
  if from.slip is none or not (0 <= index < plates.size) { return @lingering == 0.0 }

  under = plates[index]
  identical(@lingering, if under.motion.is_still() { before.lingering + seconds } else { 0.0 })
    and if @place is :on_plate(_, to) and to.slip is none {
      not from.is_overpowered(under, @food.grip)
        and to.has_crept_from(from, stall_speed_after(@lingering), seconds)
    }
}

spec fn stall_speed_after(seconds: F64) -> F64 { max(seconds - 1.5, 0.0) * 0.25 }

// What's on the floor stays there, and never speeds up.
pub spec fn Morsel.keeps_to_the_floor(self, before: Morsel) -> Bool {
  :on_floor(from) = before.place else return true
  @place is :on_floor(to) and is_no_faster(to.velocity, from.velocity)
}

// Where it is, as seen from above the counter.
pub fn Morsel.spot(self, plates: [Plate]) -> Vector {
  match @place {
    :on_plate(index, perch) => plates[index].to_counter(perch.spot)
    :on_counter(loose) | :on_floor(loose) => loose.spot
  }
}

// Whether it would be under a plate that was set down here.
pub fn Morsel.is_in_the_way_at(self, center: Vector) -> Bool {
  :on_counter(loose) = @place else return false
  not (loose.spot.distance_to(center) > plate.radius + @food.radius)
}

// What's left of it once the plate at `gone` is taken away, and the later plates have moved up. No
// pea may be lost, so peas stay behind, and the rest of that plate's food goes with it.
pub fn Morsel.without_plate(self, gone: Int, plates: [Plate]) -> Morsel? {
  claim if result is some(left) { left.food == @food } else { @food != :pea }

  :on_plate(index, perch) = @place else return self
  if index < gone { return self }
  if index > gone { return Morsel { ..self, place: :on_plate(index - 1, perch) } }
  if @food == :pea { Morsel { food: :pea, place: off_plate(plates[gone], perch) } } else { none }
}

// `crowding` is the push from its neighbors, which only counts once it's slipping.
pub fn Morsel.advance(
  edit self,
  crowding: Vector,
  plates: [Plate],
  pots: [Pot],
  top: Top,
  seconds: F64,
) {
  claim @food == old @food and @place.is_supported_by(plates)
  claim if (old self).is_held_by(plates) { identical(@place, old @place) }
  claim if (old self).is_shaken_by(plates) { not @is_holding() }
  claim @keeps_stall_rule(old self, plates, seconds)
  claim @keeps_to_the_floor(old self)

  // It doesn't go on slipping once it's slow enough, if its grip can hold it there.
  claim if old @place is :on_plate(index, from)
      and 0 <= index < plates.size
      and @place is :on_plate(_, to)
      and to.slip is some(velocity) {
    push = surroundings(@food, from.spot, crowding, @lingering).push
    not (from.can_be_borne(plates[index], @food.grip, push)
      and size_of(velocity) <= stall_speed_after(@lingering))
  }

  if @food == :custard { @wobble.shake(@base_jolt(plates), seconds) }
  @lingering = if @is_slipping_on_still_plate(plates) { @lingering + seconds } else { 0.0 }
  @place = match @place {
    :on_plate(index, perch) => {
      around = surroundings(@food, perch.spot, crowding, @lingering)
      ridden(@food, index, plates[index], perch, around, seconds)
    }
    :on_counter(loose) => rolled(@food, loose, plates, pots, top, seconds)
    :on_floor(loose) => {
      var rolling = loose
      rolling.cross_floor(seconds)
      :on_floor(rolling)
    }
  }
}

fn Morsel.is_slipping_on_still_plate(self, plates: [Plate]) -> Bool {
  :on_plate(index, perch) = @place else return false
  perch.slip is not none and plates[index].motion.is_still()
}

// A plate can't pass on more of a jolt than the food's grip.
fn Morsel.base_jolt(self, plates: [Plate]) -> Vector {
  :on_plate(index, perch) = @place else return Vector {}
  jolt(plates[index], perch.spot).turned(plates[index].angle).limited_to(@food.grip)
}

fn ridden(
  food: Food,
  index: Int,
  under: Plate,
  take perch: Perch,
  around: Surroundings,
  seconds: F64,
) -> Place {
  if under.is_broken() {
    // What was on a plate scatters where it breaks.
    spot = under.center + perch.spot.turned(under.angle) * 0.4
    return landed(Loose { spot, velocity: (spot - under.center) * 24.0 })
  }

  perch.ride(under, food.grip, around, seconds)
  if perch.spot.length() <= plate.radius {
    :on_plate(index, perch)
  } else {
    off_plate(under, perch)
  }
}

// Where food ends up once its plate is no longer under it. It keeps its speed.
fn off_plate(under: Plate, perch: Perch) -> Place {
  offset = perch.spot.turned(under.angle)
  velocity = under.motion.at(offset) + (perch.slip else Vector {}).turned(under.angle)
  landed(Loose { spot: under.center + offset, velocity })
}

fn surroundings(food: Food, spot: Vector, crowding: Vector, lingering: F64) -> Surroundings {
  climb = (spot.length() + food.radius - well_radius).clamp(0.0, 1.0)
  is_pressed = climb > 0.0 or not crowding.is_zero()
  Surroundings {
    push: crowding - spot.direction() * (rim_push * climb),
    drag: if is_pressed { pressed_drag } else { free_drag },
    stall_speed: max(lingering - seconds_before_stalling, 0.0) * stall_speed_growth,
  }
}

fn rolled(
  food: Food,
  take loose: Loose,
  plates: [Plate],
  pots: [Pot],
  top: Top,
  seconds: F64,
) -> Place {
  proved require worktop.has(loose.spot)

  loose.cross_counter(top.ground_at(loose.spot), food.drag, seconds)
  loose.dodge(food.radius, plates, pots)
  landed(loose)
}

fn landed(take loose: Loose) -> Place {
  claim result.is_real() and result is not :on_plate(_, _)

  loose.spot = room.nearest(loose.spot)
  if worktop.has(loose.spot) { :on_counter(loose) } else { :on_floor(loose) }
}

// The push on a slipping morsel from the others on its plate. A small one gives way to a large one.
pub fn crowding(morsel: Morsel, all: [Morsel]) -> Vector {
  :on_plate(index, perch) = morsel.place else return Vector {}
  if perch.slip is none { return Vector {} }

  var push = Vector {}
  for other in all {
    :on_plate(other_index, other_perch) = other.place else continue
    if other_index != index { continue }
    gap = perch.spot - other_perch.spot
    reach = morsel.food.radius + other.food.radius
    share = (other.food.radius / reach).powi(2)
    push += gap.direction() * (firmness * share * max(reach - gap.length(), 0.0))
  }

  push
}
