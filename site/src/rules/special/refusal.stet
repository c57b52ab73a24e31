// Why something that the writer asked for wasn't done.
import ./thing { Kind }

pub type Refusal =
  | too_many(Kind)
  | off_the_steel(Kind)
  | touching(Kind, Kind)
  | nothing_to_move
  | nothing_to_remove
  | no_lamp
  | too_few_plates
  | already_served

pub fn Refusal.sentence(self) -> Text {
  match self {
    :too_many(kind) =>
      "A ticket can't have more than {kind.most.with_noun(kind.noun, "{kind.noun}s")}."
    :off_the_steel(:streak) => "Both ends of a streak have to be on the steel."
    :off_the_steel(kind) => "A {body(kind)} has to lie wholly on the steel."
    :touching(one, other) if one == other => "A {body(one)} can't touch another."
    :touching(one, other) => "A {body(one)} can't touch a {body(other)}."
    :nothing_to_move => "There's no plate, pot, towel or lamp there to move."
    :nothing_to_remove => "There's nothing there to remove."
    :no_lamp => "It can't be cooked without a lamp."
    :too_few_plates => "It can't be cooked with fewer plates than lamps."
    :already_served => "It can't be cooked, since it would be served without a move."
  }
}

fn body(kind: Kind) -> Str {
  if kind == :lamp { "lamp's ring" } else { kind.noun }
}

expect Refusal.too_many(:towel).sentence() == "A ticket can't have more than 1 towel."
expect Refusal.touching(:pot, :lamp).sentence() == "A pot can't touch a lamp's ring."
