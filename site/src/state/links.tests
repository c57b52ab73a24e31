import json
import test_tabs { BrowserTab, css, open_tab }
import unicode
import ../helpers {
  choose_ticket, chosen_ticket, moves, notice, open_special, outline, play_out, press, put, ratings,
  slip, spot_of, spots_of, write_layout,
}
import ../phone_helpers { expect_fit_sideways, is_inside, open_phone, window_box }
import ../rules/special/samples { code_by_hand, custard_ticket, fullest, lamp, plate, pot }
import ../rules/vector { xy }

with test_tabs

// Returns the link from its path on, which is how a test visits it.
fn copy_own_link(tab: BrowserTab) -> Text {
  tab.click("Copy link")
  address = tab.copied() else panic("nothing was copied")
  expect tab.value("Link") == address and address.starts_with("http") and address.size <= 2000
  (_, some(code)) = address.cut_text("/#") else panic("it has no ticket")
  "/#{code}"
}

fn all_kept(tab: BrowserTab) -> List<(Text, Text?)> {
  tab.stored_keys(:local).map(key => (key, tab.stored(:local, key)))
}

// A browser whose own special has one pot, and whose Dry run has three stars.
fn open_friend() -> BrowserTab {
  tab = open_tab("/", browser: "friend")
  choose_ticket(tab, "My special")
  put(tab, "Pot", 60, 60)
  choose_ticket(tab, "Dry run")
  play_out(tab, -8, 64, 6)
  tab
}

test "a link keeps the par that it was copied with, and the visitor's stars for it are kept apart" {
  set_time_limit(5m)
  tab = open_special()
  put(tab, "Peas", 30, 50)
  put(tab, "Lamp", 150, 38)
  expect tab.is_disabled("Copy link")
  tab.click("Cook it")
  play_out(tab, -37, 84, 0)
  expect tab.is_disabled("Copy link")
  tab.click("Try again")
  for _ in 0..2 { play_out(tab, -6, 48, 0) }
  address = copy_own_link(tab)
  tab.click("Try again")
  play_out(tab, -8, 64, 6)
  expect not tab.is_visible("Link") and copy_own_link(tab) != address

  friend = open_friend()
  friend.visit(address)
  expect moves(friend) == "0 moves, par 2" and friend.count(css("[role=tab]")) == 11
  expect not friend.is_visible("Edit") and friend.is_disabled("Sponge")
  expect friend.count(css(".forecast")) == 1 and friend.count(css(".landing")) == 0
  play_out(friend, -8, 64, 6)
  expect slip(friend) == ["★★★", "✓ 1 move, par 2"] and friend.is_visible("Take a break")
  friend.reload()
  expect moves(friend) == "0 moves, par 2"
  expect ratings(friend).join("") == "★★★{"☆☆☆".repeat(8)}★★★"
  friend.click(css("[role=tab]:nth-child(10)"))
  expect spots_of(friend, ".pot") == [xy(60.0, 60.0)] and friend.count(css(".plate")) == 0
  friend.click(css("[role=tab]:nth-child(11)"))
  expect spots_of(friend, ".plate") == [xy(30.0, 50.0)]

  // The quicker try's link is another ticket.
  friend.visit(copy_own_link(tab))
  expect moves(friend) == "0 moves, par 1" and ratings(friend)[9] == "☆☆☆"
}

test "a link shows the very title, plays the same, and comes back with Undo" {
  set_time_limit(5m)
  title = "<b>Crème & 豆?#</b>"
  tab = open_special()
  write_layout(tab, custard_ticket())
  tab.type("Title", title)
  tab.click("Cook it")
  play_out(tab, 0, 60, 0)
  address = copy_own_link(tab)

  friend = open_tab(address, browser: "friend")
  friend.set_frame_rate(24)
  play_out(friend, 0, 60, 0)
  expect chosen_ticket(friend) == title and slip(friend) == ["★★★", "✓ 1 move, par 1"]
  expect spot_of(friend, ".plate") == spot_of(tab, ".plate")
  expect outline(friend, "water") == outline(tab, "water")

  tab.click("Edit")
  put(tab, "Remove", 80, 52)
  expect tab.is_disabled("Copy link") and not tab.is_visible("Link")
  tab.click("Undo")
  expect tab.is_visible("Link") and copy_own_link(tab) == address
  tab.click("Clear")
  tab.click("Undo")
  tab.reload()
  choose_ticket(tab, title)
  expect copy_own_link(tab) == address
}

test "a bad link opens On a break, says so, and changes nothing that's kept" {
  set_time_limit(5m)
  good = code_by_hand(custard_ticket(), title: "<b>Crème & 豆?#</b>")
  tab = open_friend()
  kept = all_kept(tab)
  for code in [
    good[..good.size - 1],
    good[..good.size / 2],
    code_by_hand(fullest() + [plate(120, 48)]),
    code_by_hand(custard_ticket() + List.filled_by(4, i => pot(20 + 25 * i, 74))),
    code_by_hand(custard_ticket() + [plate(100, 15)]),
    code_by_hand(custard_ticket()[..3]),
    code_by_hand(custard_ticket(), par: 0),
    "%E8%B1",
  ] {
    tab.visit("/#{good}")
    expect moves(tab) == "0 moves, par 1" and notice(tab) == ""
    tab.visit("/#{code}")
    for _ in 0..2 {
      expect chosen_ticket(tab) == "On a break" and tab.count(css("[role=tab]")) == 10
      expect notice(tab).starts_with("The link's ticket couldn't be opened.")
      expect all_kept(tab) == kept and kept.size == 2
      tab.reload()
    }
  }

  press(tab, 100.0, 60.0)
  expect notice(tab) == "" and tab.has_text(css(".hint"), "Pull a plate back")
}

test "going again to the link that's in the address starts its ticket again" {
  address = "/#{code_by_hand([plate(30, 50), lamp(150, 38)], title: "dry_run")}"
  tab = open_tab(address)
  choose_ticket(tab, "Wet side")
  tab.visit(address)
  expect chosen_ticket(tab) == "dry_run"
}

test "going back from a link to the bare address disturbs nothing" {
  tab = open_tab("/")
  tab.visit("/#{code_by_hand(custard_ticket())}")
  choose_ticket(tab, "Wet side")
  tab.back()
  expect tab.address() == "/" and notice(tab) == "" and chosen_ticket(tab) == "Wet side"
  tab.forward()
  expect chosen_ticket(tab) == "By hand"
}

test "a linked ticket's title is in sight, and neither it nor a bad link's sentence is in the way" {
  set_time_limit(5m)
  tab = open_phone(667, 375)
  for (width, height) in [(390, 800), (1280, 800), (667, 375)] {
    tab.resize(width, height)
    for title in ["🍮".repeat(24), "﷽".repeat(24), "e" + "\u{301}".repeat(400)] {
      tab.visit("/#{code_by_hand(custard_ticket(), par: Int.max_value(), title: title)}")
      expect is_inside(tab.bounding_box(css("[aria-selected=true]")), window_box(width, height))
      expect not tab.overflows_horizontally(css("html"))
    }
  }

  play_out(tab, 0, 60, 0)
  expect_fit_sideways(tab)
  tab.visit("/#1.AA")
  expect notice(tab) != ""
  expect_fit_sideways(tab)
}

// Its title is three spaces.
const blank_link = "/#1.AB4yHjIFliaWJg.ICAg.2494834966"

test "a link whose title is spaces opens as Untitled" {
  set_time_limit(2m)
  tab = open_tab(blank_link)
  expect chosen_ticket(tab) == "Untitled" and moves(tab) == "0 moves, par 1"
  play_out(tab, -8, 64, 6)
  expect slip(tab) == ["★★★", "✓ 1 move, par 1"]
}

test "a special whose title is spaces is shown as Untitled, and is saved and linked as typed" {
  set_time_limit(2m)
  tab = open_special()
  put(tab, "Peas", 30, 50)
  put(tab, "Lamp", 150, 38)
  tab.type("Title", "   ")
  expect chosen_ticket(tab) == "Untitled"
  tab.reload()
  choose_ticket(tab, "Untitled")
  expect tab.value("Title") == "   "
  tab.click("Cook it")
  play_out(tab, -8, 64, 6)
  expect chosen_ticket(tab) == "Untitled" and copy_own_link(tab) == blank_link
}

test "any kind of white space is Untitled on both tabs, and a title with anything else is itself" {
  set_time_limit(2m)
  ranges = unicode.property_ranges("White_Space") else panic("there's no such property")
  var spaces = List<Text>()
  for range in ranges.chunks(2) {
    for code in range[0]..=range[1] {
      if code != '\n' and code != '\r' {
        spaces.push("{Char.of(code) else panic("it's no character")}")
      }
    }
  }

  expect spaces.size == 23
  tab = open_special()
  for title in spaces + [spaces.join(""), " ".repeat(24), " . ", "Untitled 2"] {
    tab.store(:local, "special", `{"title":` + json.encode(title) + "}")
    tab.visit("/#{code_by_hand(custard_ticket(), title: title)}")
    name = if title is " . " | "Untitled 2" { title.trim() } else { "Untitled" }
    expect tab.texts(css("[role=tab] .title"))[9..] == [name, name]
  }
}
