// The player's own ticket, which the browser keeps between visits.
import storage
import ../rules/special/change { Change }
import ../rules/special/special { Special }
import ./notice

live saved = storage.slot("special", Special {})

pub live title = @saved.value.title
pub live layout = @saved.value.recipe.layout
pub live par = @saved.value.recipe.par
pub live stars = @saved.value.recipe.stars

pub fn make(change: Change) {
  notice.clear()
  _ = @saved.change(it => it.recipe.make(change)) catch why {
    notice.show(why.sentence())
    return
  }
}
