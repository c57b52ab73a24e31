// How the chosen plate's food is holding on, and where all the peas have got to.
import ../rules/readings { Strain, pea_tally, strains }
import ../rules/surface { gravity }
import ../state/aim
import ../state/play

// A bar is full at this jolt.
const full_bar = 1.2 * gravity

pub view FoodPanel() {
  live tally = pea_tally(play.world.morsels)

  <section class="panel" aria-label="Food">
    <div>
      <h2>"Jolt against grip"</h2>
      if aim.chosen is some(index) {
        found = strains(play.world, index)
        for strain in found { <Gauge strain={strain}/> }
        if found.is_empty() { <span class="muted">"Nothing is left on this plate."</span> }
      }
    </div>
    <ul aria-label="Where the peas are">
      <li><b>{@tally.on_plates}</b>" peas on plates"</li>
      <li><b>{@tally.on_counter}</b>" on the counter"</li>
      <li><b>{@tally.on_floor}</b>" on the floor"</li>
    </ul>
  </section>
}

view Gauge(strain: Strain) {
  <div class="gauge" class.slipping={strain.is_slipping}>
    <span>{strain.label}</span>
    <span class="bar">
      <span class="jolt" style.width="{percent(strain.jolt)}%"></span>
      <span class="grip" style.left="{percent(strain.grip)}%"></span>
    </span>
    <span class="verdict">
      if strain.is_slipping { "slipping" } else { "holding" }
    </span>
  </div>
}

fn percent(jolt: F64) -> Int { (jolt / full_bar * 100.0).round().to_int_clamped(0, 100) }
