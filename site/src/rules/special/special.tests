import ../vector { xy }
import ./samples { fullest, lamp, plate }

const clean = Score { is_clean: true, is_quick: true }

fn written() -> Recipe { Recipe { layout: Layout.of([plate(30, 50), lamp(150, 38)]) } }

test "only a clean try sets par, and only a quicker one lowers it" {
  var recipe = written()
  for (is_clean, is_quick, moves, par, stars) in [
    (false, false, 1, 0, 1),
    (true, true, 3, 3, 3),
    (false, true, 1, 3, 3),
    (true, true, 2, 2, 3),
    (true, false, 4, 2, 3),
  ] {
    recipe.record(written().layout, Score { is_clean, is_quick }, moves)
    expect recipe.par == Par.of(par) and recipe.stars == stars
  }
}

test "a try on some other layout counts for nothing" {
  var recipe = written()
  recipe.record(Layout.of([plate(31, 50), lamp(150, 38)]), clean, 1)
  expect recipe == written()
}

test "a change wipes the par and the stars, unless it's refused or changes nothing" {
  cooked = Recipe { ..written(), par: 2, stars: 3 }
  var recipe = copy cooked
  expect recipe.make(:add(plate(52, 50))) fails :touching(:plate, :plate)
  expect recipe.make(:drag(xy(30.0, 50.0), xy(30.4, 49.6))) is none and recipe == cooked
  expect recipe.make(:drag(xy(30.0, 50.0), xy(31.0, 50.0))) == cooked
  expect recipe.par is none and recipe.stars == 0
}

test "a title has 1 to 24 characters, as a reader counts them" {
  for character in ["a", "豆", "e\u{301}", "कि", "🍮", "🇫🇷", "👩🏻‍❤️‍💋‍👨🏼"] {
    expect [0, 1, 24, 25].map(count => Title.of(character.repeat(count)) is not none)
      == [false, true, true, false]
  }

  expect Title.of("two\nlines") is none and Title.of("e" + "\u{301}".repeat(480)) is none
}

test "what's saved reads back, and a saved ticket that breaks a rule doesn't" {
  special = Special {
    title: "豆",
    recipe: Recipe { layout: Layout.of(fullest()), par: 2, stars: 3 },
  }

  saved = json.encode(special)
  expect json.try_decode<Special>(saved) == special
  for (good, bad) in [
    (`{"x":110,"y":18}`, `{"x":77,"y":18}`),
    (`{"x":110,"y":18}`, `{"x":110,"y":10}`),
    (`{"x":110,"y":18}`, `{"x":110.5,"y":18}`),
    (`{"x":110,"y":18}`, `{"x":9000000000000000000,"y":18}`),
    (`"things":[`, `"things":[{"towel":{"x":50,"y":50}},`),
    (`"par":2`, `"par":0`),
    ("豆", ""),
  ] {
    expect saved.contains(good) and json.try_decode<Special>(saved.replace(good, bad)) is none
  }

  expect saved.contains(`{"towel":{"x":120,"y":56}}`)
}
