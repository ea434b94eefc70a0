// What the player is shown of a tower, held against a model that shares no code with the game's.
import ./blackboard
import ./club { Club, Feud }
import ./festival { Day }
import ./fixtures { big_game, feet }
import ./game { Game }
import ./page { Page }
import ./playing { play }
import ./reading { Figure, LoadsRow }
import ./shape { Shape }
import ./wobble

// In tenths of a kilo, with no rounding.
fn true_load(club: Club, wanted: Shape, tower: [List<Figure>], storey: Int, column: Int) -> F64 {
  var load = 0.0
  for place, above in tower.get(storey + 1) else return 0.0 {
    under = feet(wanted.width, wanted.height, storey + 1, place)
    if not under.has(column) { continue }
    weight = F64(club.people[club.find(above.name)].weight())
    load += (weight + true_load(club, wanted, tower, storey + 1, place)) / F64(under.size)
  }

  load
}

// Checks that `why`, `loads` and the drawing tell one story about a person's wobble.
fn check_why(edit game: Game, figure: Figure, row: LoadsRow) {
  why = reading.account(play(edit game, "why {figure.name}"))
  expect (why.name, why.carries, why.total) == (figure.name, row.carries, row.wobble)
  expect why.causes.sum(cause => cause.0) == why.total
  expect why.causes.all(cause => cause.0 > 0) and why.causes.map(cause => -cause.0).is_sorted()
  expect (figure.mark[..], why.looks[..]) == reading.look(why.total)
  underfoot = if row.stands_on.is_empty() { "cobbles" } else { "shirts" }
  expect why.causes.map(cause => cause.1).filter(reason => reason.ends_with(" to stand on"))
    == if game.day?.is_raining == true { ["wet {underfoot} to stand on"] } else { [] }
  for (_, reason) in why.causes {
    if reason.starts_with("under ") {
      expect reason == "under {figure.kilos} kg, and good for {row.good_for_kilos}"
    }

    if reason.starts_with("unsure of ") {
      expect row.stands_on.all(((name, trust)) => reason.contains(" {name} (trust {trust})"))
    }
  }
}

// Checks a page with a drawing, and all that `loads` and `why` then say about that tower.
fn check_tower(edit game: Game, wanted: Shape, standing: Int, drawn: Page) {
  tower = reading.drawn_tower(drawn)
  rows = reading.loads_table(play(edit game, "loads"))
  expect tower.size == standing
  expect rows.map(row => row.name) == tower.flat_map(storey => storey.map(figure => figure.name))

  // The weak points that are called out are the worst, and each has its owner's name on it.
  wobbling = rows.filter(row => row.wobble > 20).sorted_by(row => -row.wobble)
  called_out = drawn.lines.filter_map(line => Text((try line.text.strip_prefix("  • ")).cut(':').0))
  expect called_out == wobbling.first_items(if game.climb is none { 3 } else { 2 })
    .map(row => "{row.name} ({row.wobble})")

  var at = 0
  for storey, figures in tower {
    for column, figure in figures {
      row = rows[at]
      id = game.club.find(figure.name)
      load = true_load(game.club, wanted, tower, storey, column)
      expect row.weighs == game.club.people[id].weight()
      expect (F64(row.carries) - load).abs() < 1.0
      expect (figure.kilos * 10 - row.carries).abs() <= 5
      expect row.stands_on == feet(wanted.width, wanted.height, storey, column).map(under => {
        name = tower[storey - 1][under].name
        (name, Int(game.club.trust.between(id, game.club.find(name))))
      })

      check_why(edit game, figure, row)
      at += 1
    }

    // Whatever was rounded, the storey carries every last tenth of a kilo.
    expect rows[at - figures.size..at].sum(row => row.carries) == rows[at..].sum(row => row.weighs)
  }
}

test "the blackboard shows everyone's true load, and all of their wobble" {
  wanted = each(shape.all())
  var game = big_game(wanted.height)
  game.day = each(none, Day { is_raining: true })
  plan = play(edit game, "plan {wanted.name()}")
  check_tower(edit game, wanted, wanted.height, plan)
}

// Throws the dice again until the next storey holds.
fn go_up_with_luck(edit game: Game) -> Page {
  loop {
    var trial = copy game
    page = play(edit trial, "up")
    if trial.climb is not none {
      game = trial
      return page
    }

    _ = game.rng.next()
  }
}

test "so does a tower in the square, at every storey, with the weight of only those who are up" {
  set_time_limit(120s)
  wanted = each([(2, 8), (3, 5), (3, 9), (4, 7)].map(((width, height)) => Shape { width, height }))
  var game = big_game(wanted.width)
  _ = play(edit game, "festival")
  var drawn = play(edit game, "build {wanted.name()}")
  for standing in 1..=wanted.height {
    if standing > 1 { drawn = go_up_with_luck(edit game) }
    check_tower(edit game, wanted, standing, drawn)
  }
}

test "why lists all eight causes, for someone who has them all" {
  state = wobble.Wobble {
    standing: 6,
    load: 1005,
    capacity: 994,
    strain: 3,
    sway: 8,
    strangers: 5,
    top_heavy: 1,
    feud: 7,
    nerves: 2,
    rain: 6,
    tiredness: 4,
  }

  var club = fixtures.small_club(), out = Page {}
  (pau, biel) = (club.find("Pau"), club.find("Biel"))
  club.people[biel].frame = 900
  club.feuds.push(Feud { one: biel, other: club.find("Ona"), over: "a goat" })
  club.trust.build(pau, biel, 9)
  blackboard.show_why(club, fixtures.three_of_six(club), 3, state, edit out)
  expect out.lines.map(line => line.text) == [
    "Biel, a segon, carries 100.5 kg and is trembling.",
    "    8  balance of 60 is too little for this height",
    "    7  not speaking to Ona",
    "    6  wet shirts to stand on",
    "    5  unsure of Pau (trust 9)",
    "    4  tiring on the way down",
    "    3  under 101 kg, and good for 99",
    "    2  nerves",
    "    1  heavier than Pau below",
    "   36  wobble in all. Nobody slips at 20 or less.",
  ]
}
