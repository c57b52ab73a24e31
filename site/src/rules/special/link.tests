import ./samples {
  any_layout, code_by_hand, custard_ticket, fullest, lamp, plate, pot, streak, towel,
}
import ./special { Recipe }

// Python's base64 and zlib made this. It has to go on opening, as any link that was sent does.
const sent = "1.AR4tHi0DZA9kDwY3NHg0BZIikiI.PGI-Q3LDqG1lICYg6LGGPyM8L2I-.2641460985"

test "a link that has been sent opens as its ticket" {
  shared = Shared { title: "<b>Crème & 豆?#</b>", layout: Layout.of(custard_ticket()), par: 1 }
  expect write(shared) == sent and read(sent) == shared
}

test "any ticket that can be cooked reads back from its link" (seed: u32, title: Title, par: Par) {
  shared = Shared { title, layout: any_layout(seed), par }
  expect write(shared) == code_by_hand(shared.layout.things, par, title)
  expect read(write(shared)) == (if objection(shared.layout) is none { some(shared) } else { none })
}

test "the fullest ticket fits in a link, under the longest emoji" {
  shared = Shared { title: "👩🏻‍❤️‍💋‍👨🏼".repeat(24), layout: Layout.of(fullest()), par: Int.max_value() }
  expect write(shared).size < 1500 and read(write(shared)) == shared
}

test "a link isn't read if it's cut anywhere, or has a character changed, lost or added" {
  for at in 0..sent.size {
    (before, after) = (sent[..at], sent[at + 1..])
    expect read(before) is none and read("{before}{after}") is none
    for other in ["A", "B", "2", ".", "é"] {
      expect sent[at..].starts_with(other) or read("{before}{other}{after}") is none
      expect read("{before}{other}{sent[at..]}") is none
    }
  }
}

test "no text makes the reader panic" (text: Text, things: List<u8>) {
  expect read(text) is none
  _ = read("1.{codec.base64_url(things)}.QQ.0")
}

test "a link isn't read if its ticket couldn't have been written and cooked" {
  good = custard_ticket()
  expect read(code_by_hand(good)) is not none and read(code_by_hand(fullest())) is not none
  for things in [
    fullest() + [plate(120, 48)],
    fullest() + [streak(:oil, (0, 0), (9, 9))],
    good + List.filled_by(4, i => pot(20 + 25 * i, 74)),
    good + [plate(100, 15)],
    good + [plate(10, 20)],
    good + [streak(:oil, (0, 0), (201, 0))],
    good + [towel(40, 60), towel(160, 60)],
    good[..3].list(),
    good + [lamp(30, 20)],
    good + [plate(146, 34)],
  ] {
    expect read(code_by_hand(things)) is none
  }

  for par in [0, -1] { expect read(code_by_hand(good, par: par)) is none }
  for title in ["", "x".repeat(25), "a\nb"] {
    expect read(code_by_hand(good, title: title)) is none
  }
}

test "there's nothing to share with no par, or with one that was saved by hand on a bare counter" {
  layout = Layout.of(custard_ticket())
  expect to_share(Special { recipe: Recipe { layout } }) is none
  expect to_share(Special { recipe: Recipe { par: 1 } }) is none
  expect to_share(Special { recipe: Recipe { layout, par: 2 } })
    == Shared { title: "My special", layout, par: 2 }
}
