// What the page tests share. Spots are in centimeters on the counter.
import test_tabs { BrowserTab, becomes_true, css, open_tab, role, wait }
import ./rules/vector { Vector, xy }

pub fn pass() -> Text { role(:img, "The pass") }

pub fn point(tab: BrowserTab, x: F64, y: F64) { tab.point_at(pass(), x, y) }

pub fn press(tab: BrowserTab, x: F64, y: F64) {
  point(tab, x, y)
  tab.pointer_down()
}

pub fn skim(tab: BrowserTab, aim: Int, strength: Int, spin: Int) {
  tab.type("Aim", "{aim}")
  tab.type("Strength", "{strength}")
  tab.type("Spin", "{spin}")
  tab.click("Skim it")
}

// Where something is drawn. Its transform begins "translate(X Y)".
pub fn spot_of(tab: BrowserTab, selector: Str) -> Vector {
  transform = tab.attribute(css(selector), "transform") else panic("it has no transform")
  (inside, _) = (transform.strip_prefix("translate(") else panic("it isn't placed")).cut(')')
  [x, y] = inside.words().list().filter_map(word => word.to_float()) else panic("it has no x and y")
  xy(x, y)
}

pub fn open_ticket(title: Str) -> BrowserTab {
  tab = open_tab("/")
  tab.click(css(".title", text: title))
  tab
}

pub fn open_special() -> BrowserTab { open_ticket("My special") }

// Presses the counter with one of the writing tools.
pub fn put(tab: BrowserTab, pen: Str, x: Int, y: Int) { draw(tab, pen, (x, y), (x, y)) }

pub fn draw(tab: BrowserTab, pen: Str, from: (Int, Int), to: (Int, Int)) {
  tab.click(pen)
  press(tab, F64(from.0), F64(from.1))
  if to != from { point(tab, F64(to.0), F64(to.1)) }
  tab.pointer_up()
}

// Where each of these is drawn, the oldest first.
pub fn spots_of(tab: BrowserTab, selector: Str) -> List<Vector> {
  List.filled_by(tab.count(css(selector)), i => spot_of(tab, ":nth-child({i + 1} of {selector})"))
}

pub fn outline(tab: BrowserTab, liquid: Str) -> Text {
  tab.attribute(css(".{liquid} .liquid"), "d") else panic("it isn't drawn")
}

// The sentence in the line of help that says what went wrong, or "" if there's none.
pub fn notice(tab: BrowserTab) -> Text { tab.texts(css(".notice")).join("") }

pub fn moves(tab: BrowserTab) -> Text { tab.texts(css(".moves"))[0] }

pub fn ratings(tab: BrowserTab) -> List<Text> { tab.texts(css("[role=tab] .rating")) }

pub fn slip(tab: BrowserTab) -> List<Text> { tab.texts(css(".slip .rating, .slip li:last-child")) }

// Takes a skim, and waits until there's a slip or the dots are back.
pub fn play_out(tab: BrowserTab, aim: Int, strength: Int, spin: Int) {
  skim(tab, aim, strength, spin)
  wait(100ms)
  expect becomes_true(10s, () => tab.count(css(".slip, .forecast")) > 0)
}

// The layout of the ticket's third case.
pub fn write_custard_ticket(tab: BrowserTab) {
  put(tab, "Custard", 30, 45)
  put(tab, "Pot", 100, 15)
  draw(tab, "Water", (55, 52), (120, 52))
  put(tab, "Lamp", 146, 34)
}
