// The most stars won on each ticket, which the browser keeps between visits. One of the eight goes
// by its name, and a linked ticket by the text of its link.
import json { Json }
import storage
import ../rules/orders { Stars }

data Progress { stars: Map<Text, Stars> = Map() }
Progress is Json

live saved = storage.slot("progress", Progress {})

pub fn best(name: Str) -> Stars { @saved.value.stars.get(name) else 0 }

pub fn record(name: Str, stars: Stars) {
  @saved.change(it => it.stars[name] = max(stars, it.stars.get(name) else 0))
}
