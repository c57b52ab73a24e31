import test_tabs { BrowserTab, css, wait }
import ../helpers {
  choose_ticket, chosen_ticket, draw, moves, notice, open_special, outline, pass, pea_counts,
  pen_for, play_out, point, press, put, slip, spots_of,
}
import ../phone_helpers {
  expect_fit, expect_fit_sideways, in_picture, is_inside, open_phone, window_box,
}
import ../rules/special/samples { code_by_hand, fullest, lamp, plate, pot, streak, towel }
import ../rules/special/thing { Thing }
import ../rules/vector { xy }

with test_tabs

test "My special is last on the rail, and starts as bare steel" {
  tab = open_special()
  expect tab.texts(css("[role=tab] .title"))[8..] == ["Full house", "My special"]
  expect tab.count(css(".plate, .lamp, .pot, .towel")) == 0 and outline(tab, "water") == ""
  expect moves(tab) == "no par yet"
}

test "what breaks a rule of layout is refused with the reason, and is placed a little way off" {
  set_time_limit(2m)
  tab = open_special()
  put(tab, "Peas", 30, 50)
  put(tab, "Lamp", 150, 38)
  for (pen, drawn, refused, placed, why) in [
    ("Peas", ".plate", (52, 50), (53, 50), "A plate can't touch another."),
    ("Ravioli", ".plate", (10, 20), (11, 20), "A plate has to lie wholly on the steel."),
    ("Lamp", ".lamp", (114, 38), (113, 38), "A lamp's ring can't touch another."),
    ("Pot", ".pot", (179, 38), (180, 38), "A pot can't touch a lamp's ring."),
    ("Towel", ".towel", (171, 67), (100, 67), "A towel can't touch a pot."),
  ] {
    before = spots_of(tab, drawn)
    put(tab, pen, refused.0, refused.1)
    expect notice(tab) == why and spots_of(tab, drawn) == before
    put(tab, pen, placed.0, placed.1)
    expect notice(tab) == "" and spots_of(tab, drawn) == before + [xy(F64(placed.0), F64(placed.1))]
  }

  tab.click("Move")
  press(tab, 53.0, 50.0)
  point(tab, 40.0, 50.0)
  expect spots_of(tab, ".plate.peas") == [xy(30.0, 50.0), xy(40.0, 50.0)]
  tab.pointer_up()
  expect spots_of(tab, ".plate.peas") == [xy(30.0, 50.0), xy(53.0, 50.0)]
  expect notice(tab) == "A plate can't touch another."
}

test "centers snap, and nothing slides or gets mopped, even by the keys" {
  set_time_limit(2m)
  tab = open_special()
  draw(tab, "Oil", (20, 40), (180, 40))
  oil = outline(tab, "oil")
  put(tab, "Towel", 50, 40)
  tab.click("Custard")
  press(tab, 60.3, 39.7)
  tab.pointer_up()
  draw(tab, "Move", (30, 30), (130, 35))
  for key in ["f", "t", "n", "r"] { tab.press(key) }
  wait(1s)
  expect spots_of(tab, ".plate") == [xy(60.0, 40.0)]
    and spots_of(tab, ".towel") == [xy(150.0, 45.0)]
  expect oil.starts_with("M") and outline(tab, "oil") == oil
}

test "a streak shows as it's drawn, has to end on the steel, and can be removed" {
  tab = open_special()
  tab.click("Sauce")
  press(tab, 20.0, 40.0)
  point(tab, 90.0, 86.0)
  expect tab.attribute(css(".stroke"), "d") == "M20 40L90 86"
  tab.pointer_up()
  expect notice(tab) == "Both ends of a streak have to be on the steel."
  expect tab.count(css(".stroke")) == 0 and outline(tab, "sauce") == ""
  draw(tab, "Sauce", (20, 40), (90, 85))
  expect outline(tab, "sauce").starts_with("M")
  put(tab, "Remove", 55, 62)
  expect outline(tab, "sauce") == ""
}

test "a lamp goes where its drag ends, and so does Remove, and Move passes over a puddle" {
  set_time_limit(2m)
  tab = open_special()
  draw(tab, "Lamp", (60, 40), (150, 38))
  expect spots_of(tab, ".lamp") == [xy(150.0, 38.0)]
  put(tab, "Water", 100, 40)
  expect outline(tab, "water").starts_with("M")
  put(tab, "Move", 100, 40)
  expect notice(tab) == "There's no plate, pot, towel or lamp there to move."
  draw(tab, "Remove", (150, 38), (103, 40))
  expect outline(tab, "water") == "" and spots_of(tab, ".lamp") == [xy(150.0, 38.0)]
}

test "Escape or a lost pointer calls a change off" {
  tab = open_special()
  for uses_escape in [true, false] {
    press(tab, 50.0, 40.0)
    expect tab.count(css(".plate")) == 1
    if uses_escape { tab.press("escape") } else { tab.fire_event(pass(), "pointercancel") }
    tab.pointer_up()
    expect tab.count(css(".plate")) == 0
  }
}

test "the layout is kept between visits, unless what's saved breaks a rule" {
  tab = open_special()
  put(tab, "Peas", 30, 50)
  put(tab, "Pot", 60, 50)
  tab.reload()
  choose_ticket(tab, "My special")
  expect spots_of(tab, ".plate") == [xy(30.0, 50.0)] and spots_of(tab, ".pot") == [xy(60.0, 50.0)]
  saved = tab.stored(:local, "special") else panic("nothing was saved")
  tab.store(:local, "special", saved.replace("60", "52"))
  tab.reload()
  choose_ticket(tab, "My special")
  expect tab.count(css(".plate, .pot")) == 0
}

fn write_by_finger(tab: BrowserTab, thing: Thing, is_upright: Bool) {
  tab.tap(pen_for(thing))
  start = in_picture(thing.spot(), is_upright)
  tab.finger_down(pass(), start.x, start.y)
  if thing is :streak(_, _, to) {
    end = in_picture(to, is_upright)
    tab.finger_move(pass(), end.x, end.y)
  }

  tab.finger_up()
}

test "the fullest ticket can be written on a phone either way up, and its link plays sideways" {
  set_time_limit(10m)
  title = "👨‍👩‍👧‍👦🇫🇷🍮".repeat(8)
  for (width, height) in [(390, 800), (667, 375)] {
    tab = open_phone(width, height)
    tab.click(css("[role=tab]:nth-child(10)"))
    tab.click("Clear")
    for box in tab.bounding_boxes(css(".stage > svg, .hint, [aria-label='Writing tools'] button")) {
      expect is_inside(box, window_box(width, height))
    }

    for thing in fullest() { write_by_finger(tab, thing, width < height) }
    for extra in [
      plate(120, 48), lamp(100, 40), pot(90, 11), towel(50, 50), streak(:oil, (5, 5), (9, 9)),
    ] {
      write_by_finger(tab, extra, width < height)
      expect notice(tab).starts_with("A ticket can't have more than {extra.kind().most} ")
    }

    tab.type("Title", title)
    tab.click("Cook it")
    if width > height { expect_fit(tab, width, height) }
    play_out(tab, 0, 36, 0)
    expect slip(tab) == ["★★★", "✓ 1 move, par 1"]
    tab.click("Copy link")
    (address, code) = (tab.value("Link"), code_by_hand(fullest(), title: title))
    expect address.size <= 2000 and address.ends_with("/#{code}")
    expect not tab.overflows_horizontally(css("html"))

    tab.resize(667, 375)
    tab.visit("/#{code}")
    expect chosen_ticket(tab) == title
    expect spots_of(tab, ".plate") == fullest()[..12].map(thing => thing.spot().vector())
    expect pea_counts(tab) == [84, 0, 0] and tab.count(css(".morsel.pea")) == 84
    expect_fit(tab, 667, 375)
    play_out(tab, 0, 36, 0)
    expect slip(tab) == ["★★★", "✓ 1 move, par 1"]
    expect_fit_sideways(tab)
    tab.close()
  }
}
