// Drags on the counter: how any of them ends, and then the towel's, with the moves that they cost.
import test_tabs { BrowserTab, css, open_tab, wait }
import ../helpers { moves, open_ticket, pass, point, press, slide_pointer, spot_of }
import ../rules/vector { Vector, xy }

with test_tabs

// When a context menu takes a release, the page hears only that it has lost the pointer.
test "the towel doesn't follow a mouse whose release was lost" {
  tab = open_ticket("Old trick")
  press(tab, 140.0, 58.0)
  tab.fire_event(pass(), "lostpointercapture")
  point(tab, 120.0, 58.0)
  wait(500ms)
  expect spot_of(tab, ".stage .towel") == xy(140.0, 44.0)
  expect moves(tab) == "0 moves, par 1"
}

// A tablet cancels a touch once it has decided that it's a palm.
test "a pull isn't called off when some other touch is canceled" {
  tab = open_tab("/")
  press(tab, 28.0, 42.0)
  point(tab, 10.0, 42.0)
  tab.finger_down(pass(), 100.0, 60.0)
  tab.cancel_touch()
  expect tab.value("Strength") == "50"
  tab.pointer_up()
  wait(300ms)
  expect spot_of(tab, ".plate.peas").x > 40.0
}

// One drag of each kind on a break, with the tool for it and where it starts. Each goes 14 cm left.
// Take away has none.
const drags: List<(Tool, Vector)> = [
  (:skim, xy(28.0, 42.0)),
  (:skim, xy(185.0, 30.0)),
  (:fling, xy(28.0, 42.0)),
  (:sponge, xy(100.0, 34.0)),
  (:water, xy(40.0, 12.0)),
  (:oil, xy(40.0, 12.0)),
  (:sauce, xy(40.0, 12.0)),
]

// All that a drag can change.
fn scene(tab: BrowserTab) -> List<Text?> {
  [".plate.peas", ".towel"].map(name => tab.attribute(css(name), "transform"))
    + [".water", ".oil", ".sauce"].map(name => tab.attribute(css("{name} .liquid"), "d"))
    + [some(tab.value("Strength"))]
}

fn goes_on_after(tab: BrowserTab, tool: Tool, from: Vector, interrupt: fn()) -> Bool {
  tab.click("Start over")
  tab.click(tool.label)
  press(tab, from.x, from.y)
  interrupt()
  before = scene(tab)
  point(tab, from.x - 14.0, from.y)
  wait(100ms)
  has_changed = scene(tab) != before
  tab.press("escape")
  tab.pointer_up()
  has_changed
}

test "no drag goes on once its pointer has been lost or canceled" {
  set_time_limit(2m)
  tab = open_tab("/")
  expect Tool.all.filter(tool => not drags.any(drag => drag.0 == tool)) == [Tool.take_away]
  for (tool, from) in drags {
    expect goes_on_after(tab, tool, from, () => {})
    for event in ["pointercancel", "lostpointercapture"] {
      expect not goes_on_after(tab, tool, from, () => tab.fire_event(pass(), event))
    }
  }
}

test "no drag is ended by another pointer, whether that's lifted or canceled" {
  set_time_limit(2m)
  tab = open_tab("/")
  for (tool, from) in drags {
    for is_canceled in [false, true] {
      expect goes_on_after(tab, tool, from, () => {
        tab.finger_down(pass(), 36.0, 69.0)
        if is_canceled { tab.cancel_touch() } else { tab.finger_up() }
      })
    }
  }
}

test "the towel tows its plate when it's dragged slowly" {
  set_time_limit(2m)
  tab = open_tab("/")
  slide_pointer(tab, 185.0, 165.0, 30.0, 40)
  tab.pointer_up()
  wait(1s)
  expect spot_of(tab, ".towel").distance_to(xy(144.0, 21.0)) < 0.3
  expect spot_of(tab, ".plate.custard").distance_to(xy(140.0, 21.0)) < 1.5
}

test "the towel leaves its plate behind when it's whipped, by the pointer or the button" {
  tab = open_tab("/")
  for uses_button in [true, false] {
    if uses_button { tab.click("Whip towel") } else { slide_pointer(tab, 185.0, 98.0, 30.0, 5) }
    wait(1s)
    expect spot_of(tab, ".towel").distance_to(xy(77.0, 21.0)) < 0.3
    expect spot_of(tab, ".plate.custard").distance_to(xy(160.0, 21.0)) < 3.0
    if uses_button { tab.click("Start over") }
  }
}

test "one drag of the towel is one move, and a click on it is none" {
  tab = open_ticket("Old trick")
  press(tab, 140.0, 58.0)
  tab.pointer_up()
  expect moves(tab) == "0 moves, par 1"
  press(tab, 140.0, 58.0)
  for x in [116.0, 76.0, 46.0] {
    point(tab, x, 58.0)
    wait(17ms)
  }

  tab.pointer_up()
  wait(3s)
  expect tab.texts(css(".slip .rating")) == ["★★★"]
}

// The tow needs small steps, or the plate slips at each jerk.
test "fetching a plate with the towel, towing it and snatching the towel away is three moves" {
  set_time_limit(5m)
  tab = open_ticket("Soft landing")
  tab.set_frame_rate(30)
  press(tab, 168.0, 56.0)
  point(tab, 26.0, 22.0)
  wait(2s)
  for step in 1..=210 {
    point(tab, 26.0 + 142.0 * F64(step) / 210.0, 22.0 + 36.0 * F64(step) / 210.0)
    wait(7s / 210)
  }

  wait(2s)
  point(tab, 60.0, 56.0)
  tab.pointer_up()
  wait(3s)
  expect tab.texts(css(".slip li")) == ["✓ Under the lamp", "✓ Nothing spilled", "✗ 3 moves, par 2"]
  expect tab.texts(css(".slip .rating")) == ["★★☆"]
}

test "a drag of the towel that starts again is another move, in slow motion too" {
  set_time_limit(2m)
  for is_slow in [false, true] {
    tab = open_ticket("Soft landing")
    if is_slow { tab.click("Slow motion") }
    press(tab, 168.0, 56.0)
    for (hold, x, count) in [
      (0ms, 128.0, "1 move"),
      (200ms, 108.0, "1 move"),
      (1s, 106.0, "1 move"),
      (1s, 104.0, "2 moves"),
    ] {
      wait(hold)
      point(tab, x, 56.0)
      expect moves(tab) == "{count}, par 2"
    }

    wait(1s)
    tab.pointer_up()
    expect moves(tab) == "2 moves, par 2"
    tab.close()
  }
}

test "a drag of the towel that turns back is another move" {
  tab = open_ticket("Soft landing")
  press(tab, 168.0, 56.0)
  for (x, count) in [
    (108.0, "1 move"),
    (123.0, "1 move"),
    (133.0, "2 moves"),
    (168.0, "2 moves"),
    (143.0, "3 moves"),
  ] {
    point(tab, x, 56.0)
    expect moves(tab) == "{count}, par 2"
  }
}

test "a snatch of the towel with a little recoil is one move" {
  tab = open_ticket("Old trick")
  press(tab, 140.0, 58.0)
  point(tab, 10.0, 58.0)
  wait(200ms)
  point(tab, 20.0, 58.0)
  tab.pointer_up()
  wait(3s)
  expect tab.is_visible("✓ 1 move, par 1") and tab.texts(css(".slip .rating")) == ["★★★"]
}

test "a whip is one move though its key is pressed twice, and none once the ticket is served" {
  tab = open_ticket("Old trick")
  tab.press("t")
  wait(50ms)
  tab.press("t")
  wait(3s)
  expect tab.is_visible("✓ 1 move, par 1") and spot_of(tab, ".towel") == xy(53.0, 44.0)
  tab.press("t")
  wait(1s)
  expect tab.is_visible("✓ 1 move, par 1") and spot_of(tab, ".towel") == xy(53.0, 44.0)
}

test "a drag that's still going on can't move the towel or cost a move once the ticket is served" {
  tab = open_ticket("Old trick")
  press(tab, 140.0, 58.0)
  point(tab, 46.0, 58.0)
  wait(3s)
  served_at = spot_of(tab, ".towel")
  point(tab, 20.0, 58.0)
  wait(500ms)
  expect tab.is_visible("Service!") and spot_of(tab, ".towel") == served_at
  point(tab, 90.0, 58.0)
  expect tab.is_visible("✓ 1 move, par 1") and moves(tab) == "1 move, par 1"
}

fn towel_and_moves(tab: BrowserTab) -> (Vector, Text) {
  (spot_of(tab, ".stage .towel"), moves(tab))
}

test "a towel that's whipped out of the hand stays where it went, until it's pressed again" {
  set_time_limit(2m)
  tab = open_ticket("Soft landing")
  press(tab, 168.0, 56.0)
  point(tab, 160.0, 56.0)
  wait(1s)
  expect towel_and_moves(tab) == (xy(160.0, 56.0), "1 move, par 2")
  tab.press("t")
  wait(1s)
  for x in [159.5, 120.0] {
    point(tab, x, 56.0)
    wait(1s)
    expect towel_and_moves(tab) == (xy(73.0, 56.0), "2 moves, par 2")
  }

  tab.pointer_up()
  expect towel_and_moves(tab) == (xy(73.0, 56.0), "2 moves, par 2")
  press(tab, 73.0, 56.0)
  point(tab, 83.0, 56.0)
  wait(1s)
  expect towel_and_moves(tab) == (xy(83.0, 56.0), "3 moves, par 2")
}

type Whip = by_key | by_button

fn whip_with(tab: BrowserTab, way: Whip) {
  match way {
    :by_key => tab.press("t")
    :by_button => tab.tap("Whip towel")
  }
}

test "after any whip, wherever a pointer that held the towel goes, it moves and costs nothing" {
  set_time_limit(5m)
  tab = open_ticket("Soft landing")
  tab.set_frame_rate(20)
  for way in Whip.all {
    // The hold is free so far, or is one move, or has turned back for another.
    for drag in [List<F64>(), [167.5], [160.0], [120.0, 150.0]] {
      tab.click("Start over")
      press(tab, 168.0, 56.0)
      for x in drag { point(tab, x, 56.0) }
      wait(1s)
      held_at = spot_of(tab, ".stage .towel")
      whip_with(tab, way)
      wait(1s)
      whipped = towel_and_moves(tab)
      expect whipped.0.distance_to(held_at - xy(87.0, 0.0)) < 0.02
      for _ in 0..3 {
        point(tab, F64(Random.below(200)), F64(Random.below(85)))
        wait(Duration.from_ms(100 + Random.below(700)))
        expect towel_and_moves(tab) == whipped
      }

      tab.pointer_up()
      expect towel_and_moves(tab) == whipped
    }
  }
}

test "a whip that's refused leaves the towel in the hand" {
  set_time_limit(2m)
  tab = open_ticket("Soft landing")
  for way in Whip.all {
    tab.click("Start over")
    press(tab, 168.0, 56.0)
    point(tab, 140.0, 56.0)
    wait(50ms)
    whip_with(tab, way)
    point(tab, 130.0, 56.0)
    wait(1s)
    tab.pointer_up()
    expect towel_and_moves(tab) == (xy(130.0, 56.0), "1 move, par 2")
  }
}

test "a whip ends no drag but one of the towel" {
  set_time_limit(2m)
  tab = open_tab("/")
  for (tool, from) in drags {
    is_on_towel = from == xy(185.0, 30.0)
    expect is_on_towel != goes_on_after(tab, tool, from, () => {
      tab.press("t")
      wait(2s)
    })
  }
}
