import test_tabs { css, open_tab, wait }
import ../helpers { attribute, skim, spot_of }
import ../rules/dish { Dish }
import ../rules/vector { polar }

with test_tabs

test "each plate is drawn with its own sauce" {
  tab = open_tab("/")
  expect Dish.all.map(dish => tab.count(css(".plate.{dish.name} .dab"))) == [0, 9, 15]
}

// The gentle push leaves 0.28 turns a second after 0.035 of a turn, and the plate coasts 0.014
// more. The hard one leaves 1.78 after 0.222, and it coasts 0.549 more.
test "a plate's pattern turns clockwise with its spin, and its food turns with it" {
  for (spin, expected) in [(10, 17.5), (25, 277.9)] {
    tab = open_tab("/")
    skim(tab, 0, 0, spin)
    wait(2s)
    (_, some(rest)) = attribute(tab, ".plate.peas > g", "transform").cut('(') else panic("no turn")
    degrees = rest.replace(")", "").to_float() else panic("no angle")
    expect degrees.is_near(expected, 0.3)
    offset = spot_of(tab, ".fishcake") - spot_of(tab, ".plate.peas")
    expect offset.distance_to(polar(-2.6, degrees.to_radians())) < 0.02
  }
}
