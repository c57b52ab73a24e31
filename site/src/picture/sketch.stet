// A layout that's being written, with the change that the pointer is about to make.
import ../rules/orders { is_filled }
import ../rules/special/change { Change }
import ../rules/special/cooking { laid_out, lamps, poured }
import ../rules/special/layout { Layout }
import ../rules/special/thing { Thing }
import ../rules/spills { pour_radius }
import ./lamp { Lamp }
import ./scene { Scene }
import ./svg { line_through }

pub view Sketch(layout: Layout, pending: Change?) {
  // Nothing is poured again during a drag. A new streak is only a line until it's let go, which
  // also shows it over the towel and off the steel.
  live streaks = layout.things.filter(thing => thing is :streak(_, _, _))
  live spills = poured(@streaks)
  live things = shown(layout, pending)
  live kitchen = laid_out(@things, @spills)

  <Scene kitchen={@kitchen} lamps={lamps(@things)}/>
  if pending is some(:add(:streak(liquid, from, to))) {
    <path
      class="stroke stroke-{liquid.name}"
      d={line_through([from.vector(), to.vector()])}
      stroke-width={2.0 * pour_radius}
    />
  }
  for i, lamp in lamps(@things) key i {
    <Lamp center={lamp} is_filled={is_filled(lamp, @kitchen)}/>
  }
}

// A change with nothing to act on shows as none.
fn shown(layout: Layout, pending: Change?) -> List<Thing> {
  change = pending else return layout.things
  change.proposal(layout.things) catch _ { layout.things }
}
