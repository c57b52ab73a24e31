// The sliders for a shot, which also let it be taken without a pointer.
import ../state/aim
import ../state/play

pub view ThrowPanel() {
  <section class="panel" aria-label="Throw">
    <Dial
      label="Aim"
      reading={aim_words(aim.next.aim)}
      min="-180"
      max="180"
      value={aim.next.aim}
      on.input={aim.set_aim(value)}
    />
    <Dial
      label="Strength"
      reading="{aim.next.strength}%"
      min="0"
      max="100"
      value={aim.next.strength}
      on.input={aim.set_strength(value)}
    />
    <Dial
      label="Spin"
      reading={spin_words(F64(aim.next.spin) / 10.0)}
      is_first_on_phone={true}
      min="-25"
      max="25"
      value={aim.next.spin}
      on.input={aim.set_spin(value)}
    />
    <div class="buttons">
      <button
        class="primary small"
        disabled={aim.chosen is none or not play.is_open}
        on.click={aim.skim()}
      >
        "Skim it"
      </button>
      <button class="small" aria-pressed={play.is_slow} on.click={play.toggle_slow_motion()}>
        "Slow motion"
      </button>
    </div>
  </section>
}

view Dial(label: Str, reading: Str, is_first_on_phone: Bool = false, ...input) {
  <div class="dial" class.first-on-phone={is_first_on_phone}>
    <span>{label}</span>
    <input type="range" aria-label={label} .../>
    <span class="reading">{reading}</span>
  </div>
}

fn aim_words(degrees: Int) -> Text {
  if degrees == 0 {
    "straight"
  } else {
    "{degrees.abs()}° {if degrees < 0 { "left" } else { "right" }}"
  }
}

pub fn spin_words(turns: F64) -> Text {
  if turns.abs() < 0.05 { return "no spin" }
  "{if turns > 0.0 { "↻" } else { "↺" }} {turns.abs().to_fixed(1)} rev/s"
}
