// The tools that a ticket is written with.
import ../rules/special/change { Change }
import ../rules/special/thing { Spot }
import ../rules/vector { Vector }

pub table Pen | label: Str | hint: Str {
  peas        | "Peas"     | "Press to set down a plate of peas. The oldest plate is aimed first."
  custard     | "Custard"  | "Press to set down a custard. The oldest plate is aimed first."
  ravioli     | "Ravioli"  | "Press to set down ravioli. The oldest plate is aimed first."
  lamp        | "Lamp"     | "Press to hang a lamp. Each one needs a plate."
  pot         | "Pot"      | "Press to set down a pot."
  towel       | "Towel"    | "Press to lay the towel."
  water       | "Water"    | "Drag to draw a straight streak of water."
  oil         | "Oil"      | "Drag to draw a straight streak of oil."
  sauce       | "Sauce"    | "Drag to draw a straight streak of sauce."
  move        | "Move"     | "Drag a plate, a pot, the towel or a lamp."
  remove      | "Remove"   | "Press a thing to take it away."
}

pub var pen = Pen.peas

pub fn choose(choice: Pen) { @pen = choice }

// What the pen does if it's pressed at one place and let go at another.
pub fn Pen.change(self, from: Vector, to: Vector) -> Change {
  (start, end) = (Spot.nearest(from), Spot.nearest(to))
  match self {
    :peas => :add(:plate(:peas, end))
    :custard => :add(:plate(:custard, end))
    :ravioli => :add(:plate(:ravioli, end))
    :lamp => :add(:lamp(end))
    :pot => :add(:pot(end))
    :towel => :add(:towel(end))
    :water => :add(:streak(:water, start, end))
    :oil => :add(:streak(:oil, start, end))
    :sauce => :add(:streak(:sauce, start, end))
    :move => :drag(from, to)
    :remove => :remove(to)
  }
}
