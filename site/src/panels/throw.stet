// The sliders for a shot, which also let it be taken without a pointer.
import ../state/aim
import ../state/play

pub view ThrowPanel() {
  <section class="panel" aria-label="Throw">
    <div class="dial">
      <span>"Aim"</span>
      <input
        type="range"
        min="-180"
        max="180"
        aria-label="Aim"
        value={aim.next.aim}
        on.input={aim.set_aim(value)}
      />
      <span class="reading">{aim_words(aim.next.aim)}</span>
    </div>
    <div class="dial">
      <span>"Strength"</span>
      <input
        type="range"
        min="0"
        max="100"
        aria-label="Strength"
        value={aim.next.strength}
        on.input={aim.set_strength(value)}
      />
      <span class="reading">"{aim.next.strength}%"</span>
    </div>
    <div class="dial">
      <span>"Spin"</span>
      <input
        type="range"
        min="-25"
        max="25"
        aria-label="Spin"
        value={aim.next.spin}
        on.input={aim.set_spin(value)}
      />
      <span class="reading">{spin_words(F64(aim.next.spin) / 10.0)}</span>
    </div>
    <div class="buttons">
      <button
        class="primary small"
        disabled={aim.chosen is none or not play.is_open}
        on.click={aim.skim()}
      >
        "Skim it"
      </button>
      <button class="small" aria-pressed={play.is_slow} on.click={play.toggle_slow_motion()}>
        "Slow motion"
      </button>
    </div>
  </section>
}

fn aim_words(degrees: Int) -> Text {
  if degrees == 0 {
    "straight"
  } else {
    "{degrees.abs()}° {if degrees < 0 { "left" } else { "right" }}"
  }
}

pub fn spin_words(turns: F64) -> Text {
  if turns.abs() < 0.05 { return "no spin" }
  "{if turns > 0.0 { "↻" } else { "↺" }} {turns.abs().to_fixed(1)} rev/s"
}
