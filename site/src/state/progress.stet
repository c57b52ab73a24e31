// The most stars won on each ticket, which the browser keeps between visits.
import json { Json }
import storage
import ../rules/orders { Order, Stars }

data Progress { stars: Map<Text, Stars> = Map() }
Progress is Json

live saved = storage.slot("progress", Progress {})

pub fn best(order: Order) -> Stars { @saved.value.stars.get(order.name) else 0 }

pub fn record(order: Order, stars: Stars) {
  @saved.change(it => it.stars[order.name] = max(stars, it.stars.get(order.name) else 0))
}
