// The player's own ticket, as the browser keeps it.
import json { Json }
import unicode
import ../orders { Score, Stars }
import ./change { Change }
import ./layout { Layout }
import ./refusal { Refusal }

// A character is what a reader would call one, so a flag or a family emoji counts once. Any number
// of accents can be piled on one, though, and the title has to fit in a link. The longest emoji is
// 35 bytes.
pub type Title = Text
  where 1 <= unicode.grapheme_count(it) <= 24
    and it.size <= 960
    and not it.has('\n')
    and not it.has('\r')

pub type Par = Int where it >= 1

// A layout, and what its writer has done on it. These go together, so Undo brings them all back.
pub data Recipe is Json { layout: Layout = Layout.bare(), par: Par? = none, stars: Stars = 0 }

pub data Special is Json { title: Title = "My special", recipe: Recipe = Recipe {} }

// Returns what there was before, or none if this left the layout as it was.
pub fn Recipe.make(edit self, change: Change) -> Recipe? fails Refusal {
  // A par and its stars last just as long as the layout that they were won on.
  claim if fails or @layout == old @layout {
    self == old self
  } else {
    @par is none and @stars == 0
  }

  claim if succeeds {
    result == (if @layout == old @layout { none } else { some(old self) })
  }

  layout = change.applied_to(@layout)
  if layout == @layout { return none }
  replace(edit self, Recipe { layout })
}

// Takes note of a try that was served. Another tab may have changed the layout since it began.
pub fn Recipe.record(edit self, cooked: Layout, score: Score, moves: Par) {
  claim @layout == old @layout
  claim if cooked != @layout { self == old self } else { @stars == max(old @stars, score.stars()) }

  // Par is the fewest moves of any clean try.
  claim if cooked == @layout and score.is_clean {
    @par is some(par)
      and par <= moves
      and (par == moves or par == old @par)
      and if old @par is some(before) { par <= before }
  } else {
    @par == old @par
  }

  if cooked != @layout { return }
  @stars = max(@stars, score.stars())
  if score.is_clean { @par = min(@par else moves, moves) }
}
