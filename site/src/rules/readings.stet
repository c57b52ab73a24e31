// What the page's instruments show.
import ./food { Food, Morsel }
import ./friction { pulls }
import ./grip { Perch, jolt }
import ./kitchen { Kitchen }
import ./plate { Plate }
import ./sauce { sauce_grip }
import ./surface { Surface }
import ./vector { Vector }

const plate_kilograms = 0.6

pub fn joules(plate: Plate) -> F64 { plate_kilograms * plate.motion.energy() / 10_000.0 }

pub data Tally { on_plates: Int, on_counter: Int, on_floor: Int }

pub fn pea_tally(morsels: [Morsel]) -> Tally {
  claim result.on_plates + result.on_counter + result.on_floor
    == morsels.count(morsel => morsel.food == :pea)
  claim result.on_plates == morsels.count(one => one.food == :pea and one.place is :on_plate(_, _))
  claim result.on_counter == morsels.count(one => one.food == :pea and one.place is :on_counter(_))
  claim result.on_floor == morsels.count(one => one.food == :pea and one.place is :on_floor(_))

  var tally = Tally { on_plates: 0, on_counter: 0, on_floor: 0 }
  for morsel in morsels {
    if morsel.food != :pea { continue }
    match morsel.place {
      :on_plate(_, _) => tally.on_plates += 1
      :on_counter(_) => tally.on_counter += 1
      :on_floor(_) => tally.on_floor += 1
    }
  }

  tally
}

pub data FootPoint { offset: Vector, surface: Surface, pull: Vector }

pub fn foot_points(kitchen: Kitchen, plate: Plate) -> List<FootPoint> {
  contacts = kitchen.top.contacts_at(plate.center)
  found = pulls(plate.motion, contacts)
  List.filled_by(contacts.size, i => FootPoint {
    offset: contacts[i].offset,
    surface: contacts[i].ground.surface,
    pull: found[i],
  })
}

// How one kind of food on a plate is doing. `jolt` is the worst that any piece of it feels.
pub data Strain { key label: Text, jolt: F64, grip: F64, is_slipping: Bool }

pub fn strains(kitchen: Kitchen, index: Int) -> List<Strain> {
  plate = kitchen.plates[index]
  solids = Food.all.filter_map(food => {
    perches = kitchen.morsels.filter_map(morsel => if morsel.food == food {
      perch_on(morsel, index)
    } else {
      none
    })

    strain(food.label, food.grip, plate, perches)
  })

  dabs = kitchen.sauce.filter(dab => dab.plate == index and not dab.has_dripped)
  if strain("Sauce", sauce_grip, plate, dabs.map(dab => dab.perch)) is some(sauce) {
    solids + [sauce]
  } else {
    solids
  }
}

fn perch_on(morsel: Morsel, index: Int) -> Perch? {
  if morsel.place is :on_plate(on, perch) and on == index { perch } else { none }
}

fn strain(label: Str, grip: F64, plate: Plate, perches: [Perch]) -> Strain? {
  worst = try perches.map(perch => jolt(plate, perch.spot).length()).max()
  Strain { label, jolt: worst, grip, is_slipping: perches.any(perch => perch.slip is not none) }
}
