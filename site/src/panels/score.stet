// Stars, moves and par, as the rail, the line of help and the slip show them.
import ../rules/orders { Stars }
import ../state/play

pub view Rating(stars: Stars) {
  <span class="rating" role="img" aria-label="{stars} of 3 stars">
    <b>{"★".repeat(stars)}</b>{"☆".repeat(3 - stars)}
  </span>
}

pub fn par_words() -> Text {
  if play.goal.par is some(par) { "par {par}" } else { "no par yet" }
}

pub fn moves_and_par() -> Text { "{play.moves.with_noun("move", "moves")}, {par_words()}" }
