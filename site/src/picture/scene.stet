// The kitchen from above, drawn from the floor up.
import ../rules/food { Morsel }
import ../rules/kitchen { Kitchen }
import ../rules/orders { lamp_radius }
import ../rules/spills { Liquid }
import ../rules/vector { Vector }
import ./crockery { Bite, Shards, WholePlate }
import ./fixtures { Counter, Floor, Spill, Stockpot, Towel }
import ./paints { Paints }
import ./svg { at }

pub view Scene(kitchen: Kitchen, lamps: [Vector]) {
  <Paints/>
  <Floor/>

  // Shards scatter as they appear, so they have to keep their key when an older plate is taken.
  for i, plate in kitchen.plates key kitchen.serials[i] {
    if plate.is_broken() {
      <Shards dish={kitchen.dishes[i]} center={plate.center} angle={plate.angle}/>
    }
  }
  <Counter/>
  for i, lamp in lamps key i {
    <circle transform={at(lamp)} r={lamp_radius * 1.3} fill="url(#lamplight)"/>
  }
  for liquid in Liquid.all {
    <Spill liquid={liquid} film={kitchen.top.spills.film(liquid)}/>
  }
  if kitchen.top.towel is some(towel) { <Towel center={towel.center} velocity={towel.velocity}/> }
  for i, plate in kitchen.plates key i {
    if not plate.is_broken() {
      <WholePlate
        dish={kitchen.dishes[i]}
        center={plate.center}
        angle={plate.angle}
        sauce={kitchen.sauce.filter(dab => dab.plate == i)}
      />
    }
  }
  for i, morsel in kitchen.morsels key i {
    <Bite
      food={morsel.food}
      spot={morsel.spot(kitchen.plates)}
      angle={facing(kitchen, morsel)}
      lean={morsel.wobble.lean}
      is_on_floor={morsel.place is :on_floor(_)}
    />
  }
  for i, pot in kitchen.pots key i { <Stockpot pot={pot}/> }
}

fn facing(kitchen: Kitchen, morsel: Morsel) -> F64 {
  if morsel.place is :on_plate(index, _) { kitchen.plates[index].angle } else { 0.0 }
}
