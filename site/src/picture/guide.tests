import test_tabs { BrowserTab, open_tab }
import ../helpers { attribute, open_ticket, play_out, set_sliders, slip, spot_of }
import ../rules/special/samples { code_by_hand, lamp, plate, streak }
import ../rules/vector { Vector, xy }

with test_tabs

test "the sight points along the aim, and its arc runs the way of the spin" {
  tab = open_tab("/")
  tab.type("Aim", "-40")
  expect attribute(tab, ".sight", "transform") == "translate(28 42) rotate(-40)"
  expect spot_of(tab, ".spin-head").y > 5.0
  tab.type("Spin", "-10")
  expect spot_of(tab, ".spin-head").y < -5.0
}

// Over dry steel this shot goes 114 cm in 1.52 s. Two fifths of its dots cover 0.57 s, and 60.2 cm.
test "the dots run all the way to the landing, or give out partway on a later ticket" {
  for (title, start, distance) in [("Dry run", 30.0, 114.0), ("Wet side", 28.0, 60.2)] {
    tab = open_ticket(title)
    tab.type("Aim", "-15")
    tab.type("Strength", "64")
    (_, some(last_dot)) = attribute(tab, ".dots.edge", "d").cut_last('M') else panic("no dots")
    x = last_dot.cut(' ').0.to_float() else panic("no x")
    expect x.is_near(start + distance * 0.966, 0.3)
  }
}

// The dots that are drawn for a skim, to the millimeter.
fn dots_for(tab: BrowserTab, aim: Int, strength: Int, spin: Int) -> List<Vector> {
  set_sliders(tab, aim, strength, spin)
  numbers = attribute(tab, ".dots.edge", "d").replace("M", "").replace("h0", " ").words().list()
  numbers.chunks(2).map(pair => xy(to_millimeter(pair[0]), to_millimeter(pair[1])))
}

fn to_millimeter(number: Str) -> F64 {
  (number.to_float() else panic("it's no number")).round_to(1)
}

test "the dots stop well short of a plate that stops early, while the one that it hit glides on" {
  set_time_limit(2m)
  tab = open_ticket("Two for one")
  dots = dots_for(tab, 6, 65, 10)
  expect dots[0] == xy(49.8, 46.8) and dots.all(dot => dot.x <= 82.0)
  play_out(tab, 6, 65, 10)
  expect spot_of(tab, ".plate.ravioli").distance_to(xy(95.3, 62.6)) < 0.07
}

test "the dots stop well short of an early stop on a written ticket too" {
  set_time_limit(2m)
  things = [plate(30, 42, :custard), plate(80, 42, :ravioli), lamp(62, 42)]
    + [36, 42, 48].map(y => streak(:oil, (90, y), (200, y)))
  tab = open_tab("/#{code_by_hand(things)}")
  expect dots_for(tab, 0, 45, 0) == [xy(49.9, 42.0)]
  play_out(tab, 0, 45, 0)
  expect spot_of(tab, ".plate.custard").distance_to(xy(59.3, 42.0)) < 0.07 and slip(tab)[0] == "★★★"
}

test "a plate that hits nothing keeps all the dots of the first two fifths of its time" {
  dots = dots_for(open_ticket("Wet side"), 0, 45, 0)
  expect dots.size == 9 and dots[0] == xy(47.9, 50.0) and dots[8] == xy(67.2, 49.3)
}
