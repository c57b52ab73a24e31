import test_tabs { BrowserTab, css, open_tab, wait }
import ../helpers { open_ticket, skim, spot_of }
import ../rules/dish { Dish }
import ../rules/vector { polar }

with test_tabs

fn attribute(tab: BrowserTab, selector: Str, name: Str) -> Text {
  tab.attribute(css(selector), name) else panic("it has no such attribute")
}

test "each plate is drawn with its own sauce" {
  tab = open_tab("/")
  expect Dish.all.map(dish => tab.count(css(".plate.{dish.name} .dab"))) == [0, 9, 15]
}

// The gentle push leaves 0.28 turns a second after 0.035 of a turn, and the plate coasts 0.014
// more. The hard one leaves 1.78 after 0.222, and it coasts 0.549 more.
test "a plate's pattern turns clockwise with its spin, and its food turns with it" {
  for (spin, expected) in [(10, 17.5), (25, 277.9)] {
    tab = open_tab("/")
    skim(tab, 0, 0, spin)
    wait(2s)
    (_, some(rest)) = attribute(tab, ".plate.peas > g", "transform").cut('(') else panic("no turn")
    degrees = rest.replace(")", "").to_float() else panic("no angle")
    expect degrees.is_near(expected, 0.3)
    offset = spot_of(tab, ".fishcake") - spot_of(tab, ".plate.peas")
    expect offset.distance_to(polar(-2.6, degrees.to_radians())) < 0.02
  }
}

test "the sight points along the aim, and its arc runs the way of the spin" {
  tab = open_tab("/")
  tab.type("Aim", "-40")
  expect attribute(tab, ".sight", "transform") == "translate(28 42) rotate(-40)"
  expect spot_of(tab, ".spin-head").y > 5.0
  tab.type("Spin", "-10")
  expect spot_of(tab, ".spin-head").y < -5.0
}

// Over dry steel this shot goes 114 cm in 1.52 s. Two fifths of its dots cover 0.57 s, and 60.2 cm.
test "the dots run all the way to the landing, or give out partway on a later ticket" {
  for (title, start, distance) in [("Dry run", 30.0, 114.0), ("Wet side", 28.0, 60.2)] {
    tab = open_ticket(title)
    tab.type("Aim", "-15")
    tab.type("Strength", "64")
    (_, some(last_dot)) = attribute(tab, ".dots.edge", "d").cut_last('M') else panic("no dots")
    x = last_dot.cut(' ').0.to_float() else panic("no x")
    expect x.is_near(start + distance * 0.966, 0.3)
  }
}
