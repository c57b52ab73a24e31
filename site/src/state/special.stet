// The player's own ticket, which the browser keeps between visits.
import storage
import unicode
import extra/undo { History }
import ../rules/orders { Score }
import ../rules/special/change { Change }
import ../rules/special/layout { Layout }
import ../rules/special/special { Par, Recipe, Special, Title }
import ./notice

var history = History<Recipe>.new()

// Undo would erase what another tab has saved.
live saved = storage.slot("special", Special {}, on.outside_change: @history.clear())

pub live kept = @saved.value
pub live title = @kept.title
pub live layout = @kept.recipe.layout
pub live par = @kept.recipe.par
pub live stars = @kept.recipe.stars
pub live can_undo = @history.can_undo()

pub fn make(change: Change) {
  notice.clear()
  replaced = @saved.change(it => it.recipe.make(change)) catch why {
    notice.show(why.sentence())
    return
  }

  if replaced is some(before) { @history.record(before) }
}

pub fn take_back() {
  notice.clear()
  var recipe = copy @kept.recipe
  if @history.undo(edit recipe) { @saved.change(it => it.recipe = copy recipe) }
}

// Returns false if the text can't be a title.
pub fn rename(text: Str) -> Bool {
  notice.clear()
  chosen = Title.of(text) else {
    notice.show(
      if 1 <= unicode.grapheme_count(text) <= 24 {
        "That title wouldn't fit in a link."
      } else {
        "A title needs 1 to 24 characters."
      }
    )

    return false
  }

  @saved.change(it => it.title = copy chosen)
  true
}

pub fn record(cooked: Layout, score: Score, moves: Par) {
  @saved.change(it => it.recipe.record(cooked, score, moves))
}
