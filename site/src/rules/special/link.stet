// A whole ticket as text, to go after the # of a link: PAR.THINGS.TITLE.CHECKSUM. The things and
// the title are in base64url, and the checksum is the CRC-32 of all that's before its dot.
import codec
import crc
import ./cooking { objection }
import ./layout { Layout }
import ./special { Par, Special, Title }
import ./thing { Spot, Thing }

pub data Shared { title: Title, layout: Layout, par: Par }

// There's nothing to send until it has been cooked.
pub fn to_share(special: Special) -> Shared? {
  claim (result is none)
    == (special.recipe.par is none or objection(special.recipe.layout) is not none)
  claim if result is some(shared) {
    shared.title == special.title
      and shared.layout == special.recipe.layout
      and shared.par == special.recipe.par
  }

  par = try special.recipe.par
  if objection(special.recipe.layout) is not none { return none }
  Shared { title: special.title, layout: special.recipe.layout, par }
}

pub fn write(shared: Shared) -> Text {
  // That leaves 380 of a link's 2,000 characters for the site's address.
  claim result.size <= 1620

  things = codec.base64_url(pack(shared.layout))
  body = "{shared.par}.{things}.{codec.base64_url(shared.title)}"
  "{body}.{crc.crc32(0, body)}"
}

pub fn read(code: Str) -> Shared? {
  // Only the very text that `write` gives is read, and only for a ticket that can be cooked.
  claim if result is some(shared) { write(shared) == code and objection(shared.layout) is none }

  shared = try parse(code)
  if write(shared) != code or objection(shared.layout) is not none { return none }
  shared
}

// A link gives exactly the ticket that its writer cooked.
pub proof fn reads_back(shared: Shared) {
  require objection(shared.layout) is none
  claim read(write(shared)) == shared
}

fn parse(code: Str) -> Shared? {
  (par, some(after_par)) = code.cut('.') else return none
  (things, some(after_things)) = after_par.cut('.') else return none
  (title, _) = after_things.cut('.')
  title_bytes = try codec.from_base64_exact(title, codec.base64_url_safe)
  Shared {
    title: try Title.of(try title_bytes.utf8()),
    layout: try unpack(try codec.from_base64_exact(things, codec.base64_url_safe)),
    par: try Par.of(try par.to_int()),
  }
}

// Each thing is five bytes: what it is, and then two spots. All but a streak give their center
// twice.
fn pack(layout: Layout) -> List<u8> {
  var packed = List<u8>()
  for thing in layout.things {
    (start, end) = (thing.spot(), if thing is :streak(_, _, to) { to } else { thing.spot() })
    packed.extend([tag(thing), u8(start.x), u8(start.y), u8(end.x), u8(end.y)])
  }

  packed
}

fn unpack(packed: [u8]) -> Layout? {
  var things = List<Thing>()
  for i in 0..packed.size / 5 {
    start = Spot { x: packed[5 * i + 1], y: packed[5 * i + 2] }
    end = Spot { x: packed[5 * i + 3], y: packed[5 * i + 4] }
    things.push(try tagged(packed[5 * i], start, end))
  }

  Layout.of(things) catch _ { return none }
}

// Links that have been sent depend on these numbers.
fn tag(thing: Thing) -> u8 {
  match thing {
    :plate(:peas, _) => 0
    :plate(:custard, _) => 1
    :plate(:ravioli, _) => 2
    :pot(_) => 3
    :towel(_) => 4
    :lamp(_) => 5
    :streak(:water, _, _) => 6
    :streak(:oil, _, _) => 7
    :streak(:sauce, _, _) => 8
  }
}

fn tagged(number: u8, start: Spot, end: Spot) -> Thing? {
  match number {
    0 => :plate(:peas, start)
    1 => :plate(:custard, start)
    2 => :plate(:ravioli, start)
    3 => :pot(start)
    4 => :towel(start)
    5 => :lamp(start)
    6 => :streak(:water, start, end)
    7 => :streak(:oil, start, end)
    8 => :streak(:sauce, start, end)
    else => none
  }
}
