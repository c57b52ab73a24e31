// What the page tests share. Spots are in centimeters on the counter.
import test_tabs { BrowserTab, becomes_true, css, open_tab, role, wait }
import ./rules/special/thing { Thing }
import ./rules/vector { Vector, xy }

pub fn pass() -> Text { role(:img, "The pass") }

pub fn point(tab: BrowserTab, x: F64, y: F64) { tab.point_at(pass(), x, y) }

pub fn press(tab: BrowserTab, x: F64, y: F64) {
  point(tab, x, y)
  tab.pointer_down()
}

// Drags along the counter, a frame at a time, and leaves the button down.
pub fn slide_pointer(tab: BrowserTab, from: F64, to: F64, y: F64, frames: Int) {
  press(tab, from, y)
  for frame in 1..=frames {
    point(tab, from + (to - from) * F64(frame) / F64(frames), y)
    wait(17ms)
  }
}

pub fn set_sliders(tab: BrowserTab, aim: Int, strength: Int, spin: Int) {
  tab.type("Aim", "{aim}")
  tab.type("Strength", "{strength}")
  tab.type("Spin", "{spin}")
}

pub fn skim(tab: BrowserTab, aim: Int, strength: Int, spin: Int) {
  set_sliders(tab, aim, strength, spin)
  tab.click("Skim it")
}

pub fn attribute(tab: BrowserTab, selector: Str, name: Str) -> Text {
  tab.attribute(css(selector), name) else panic("{selector} has no {name}")
}

// Where something is drawn. Its transform begins "translate(X Y)".
pub fn spot_of(tab: BrowserTab, selector: Str) -> Vector {
  transform = attribute(tab, selector, "transform")
  (inside, _) = (transform.strip_prefix("translate(") else panic("it isn't placed")).cut(')')
  [x, y] = inside.words().list().filter_map(word => word.to_float()) else panic("it has no x and y")
  xy(x, y)
}

pub fn choose_ticket(tab: BrowserTab, title: Str) { tab.click(css(".title", text: title)) }

pub fn chosen_ticket(tab: BrowserTab) -> Text { only_text(tab, "[aria-selected=true] .title") }

fn only_text(tab: BrowserTab, selector: Str) -> Text {
  [text] = tab.texts(css(selector)) else panic("there isn't just one {selector}")
  text
}

pub fn open_ticket(title: Str) -> BrowserTab {
  tab = open_tab("/")
  choose_ticket(tab, title)
  tab
}

pub fn open_special() -> BrowserTab { open_ticket("My special") }

// Presses the counter with one of the writing tools.
pub fn put(tab: BrowserTab, pen: Str, x: Int, y: Int) { draw(tab, pen, (x, y), (x, y)) }

pub fn draw(tab: BrowserTab, pen: Str, from: (Int, Int), to: (Int, Int)) {
  tab.click(pen)
  press(tab, F64(from.0), F64(from.1))
  if to != from { point(tab, F64(to.0), F64(to.1)) }
  tab.pointer_up()
}

// The button of the writing tool that adds such a thing.
pub fn pen_for(thing: Thing) -> Text {
  name = match thing {
    :plate(dish, _) => dish.name
    :streak(liquid, _, _) => liquid.name
    else => thing.kind().name
  }

  css(".pen-{name}")
}

pub fn write_layout(tab: BrowserTab, things: [Thing]) {
  for thing in things {
    from = thing.spot()
    to = if thing is :streak(_, _, end) { end } else { from }
    draw(tab, pen_for(thing), (from.x, from.y), (to.x, to.y))
  }
}

// Where each of these is drawn, the oldest first.
pub fn spots_of(tab: BrowserTab, selector: Str) -> List<Vector> {
  List.filled_by(tab.count(css(selector)), i => spot_of(tab, ":nth-child({i + 1} of {selector})"))
}

pub fn outline(tab: BrowserTab, liquid: Str) -> Text { attribute(tab, ".{liquid} .liquid", "d") }

// The sentence in the line of help that says what went wrong, or "" if there's none.
pub fn notice(tab: BrowserTab) -> Text { tab.texts(css(".notice")).join("") }

pub fn moves(tab: BrowserTab) -> Text { only_text(tab, ".moves") }

// How many peas are said to be on plates, on the counter and on the floor.
pub fn pea_counts(tab: BrowserTab) -> List<Int> {
  tab.texts(css("li > b")).map(count => count.to_int() else panic("it isn't a number"))
}

pub fn ratings(tab: BrowserTab) -> List<Text> { tab.texts(css("[role=tab] .rating")) }

pub fn slip(tab: BrowserTab) -> List<Text> { tab.texts(css(".slip .rating, .slip li:last-child")) }

// Takes a skim, and waits until there's a slip or the dots are back.
pub fn play_out(tab: BrowserTab, aim: Int, strength: Int, spin: Int) {
  skim(tab, aim, strength, spin)
  wait(100ms)
  expect becomes_true(10s, () => tab.count(css(".slip, .forecast")) > 0)
}
