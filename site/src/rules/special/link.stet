// A whole ticket as text, to go after the # of a link: PAR.THINGS.TITLE.CHECKSUM. The things and
// the title are in base64url, and the checksum is the CRC-32 of all that's before its dot.
import codec
import crc
import ./cooking { objection }
import ./layout { Layout, is_short }
import ./special { Par, Special, Title }
import ./thing { Spot, Thing }

part proofs/link

pub data Shared { title: Title, layout: Layout, par: Par }

// There's nothing to send until it has been cooked.
pub fn to_share(special: Special) -> Shared? {
  claim (result is none)
    == (special.recipe.par is none or objection(special.recipe.layout) is not none)
  claim if result is some(shared) {
    shared.title == special.title
      and shared.layout == special.recipe.layout
      and shared.par == special.recipe.par
  }

  par = try special.recipe.par
  if objection(special.recipe.layout) is not none { return none }
  Shared { title: special.title, layout: special.recipe.layout, par }
}

pub fn write(shared: Shared) -> Text {
  // That leaves 380 of a link's 2,000 characters for the site's address.
  claim result.size <= 1620

  proof is_short(shared.layout)
  things = codec.base64_url(pack(shared.layout))
  body = "{shared.par}.{things}.{codec.base64_url(shared.title)}"
  checksum = crc.crc32(0, body)
  prove "{checksum}".size <= 10
  "{body}.{checksum}"
}

pub fn read(code: Str) -> Shared? {
  // Only the very text that `write` gives is read, and only for a ticket that can be cooked.
  claim if result is some(shared) { write(shared) == code and objection(shared.layout) is none }

  shared = try parse(code)
  if write(shared) != code or objection(shared.layout) is not none { return none }
  shared
}

// A link gives exactly the ticket that its writer cooked.
pub proof fn reads_back(shared: Shared) {
  require objection(shared.layout) is none
  claim read(write(shared)) == shared

  parses_back(shared)
}

fn fields(code: Str) -> (Str, Str, Str)? {
  (par, some(after_par)) = code.cut('.') else return none
  (things, some(after_things)) = after_par.cut('.') else return none
  (par, things, after_things.cut('.').0)
}

fn parse(code: Str) -> Shared? {
  (par, things, title) = try fields(code)
  title_bytes = try codec.from_base64_exact(title, codec.base64_url_safe)
  Shared {
    title: try Title.of(try title_bytes.utf8()),
    layout: try unpack(try codec.from_base64_exact(things, codec.base64_url_safe)),
    par: try Par.of(try par.to_int()),
  }
}

// Each thing is five bytes: what it is, and then two spots. All but a streak give their center
// twice.
fn pack(layout: Layout) -> List<u8> {
  claim holds(result, layout.things)

  var packed = List<u8>()
  for i, thing in layout.things {
    invariant holds(packed, layout.things[..i])

    (start, end) = (thing.spot(), if thing is :streak(_, _, to) { to } else { thing.spot() })
    packed.extend([tag(thing), u8(start.x), u8(start.y), u8(end.x), u8(end.y)])
  }

  packed
}

spec fn holds(packed: [u8], things: [Thing]) -> Bool {
  packed.size == 5 * things.size and every i, thing in things { thing_at(packed, i) == thing }
}

fn unpack(packed: [u8]) -> Layout? {
  claim every layout: Layout {
    if holds(packed, layout.things) { result == layout }
  }

  var things = List<Thing>()
  for i in 0..packed.size / 5 {
    invariant things.size == i and every j, thing in things { thing_at(packed, j) == thing }

    things.push(try thing_at(packed, i))
  }

  Layout.of(things) catch _ { return none }
}

// Links that have been sent depend on these numbers.
fn tag(thing: Thing) -> u8 {
  match thing {
    :plate(:peas, _) => 0
    :plate(:custard, _) => 1
    :plate(:ravioli, _) => 2
    :pot(_) => 3
    :towel(_) => 4
    :lamp(_) => 5
    :streak(:water, _, _) => 6
    :streak(:oil, _, _) => 7
    :streak(:sauce, _, _) => 8
  }
}

fn thing_at(packed: [u8], index: Size) -> Thing? {
  require 5 * index + 5 <= packed.size

  at = 5 * index
  start = Spot { x: packed[at + 1], y: packed[at + 2] }
  end = Spot { x: packed[at + 3], y: packed[at + 4] }
  match packed[at] {
    0 => :plate(:peas, start)
    1 => :plate(:custard, start)
    2 => :plate(:ravioli, start)
    3 => :pot(start)
    4 => :towel(start)
    5 => :lamp(start)
    6 => :streak(:water, start, end)
    7 => :streak(:oil, start, end)
    8 => :streak(:sauce, start, end)
    else => none
  }
}
