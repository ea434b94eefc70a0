// The game ends with the festival of year 30, so nothing in that year counts on a winter.
import ./climb { Outcome }
import ./festival { Attempt, Day, Season }
import ./game { Game }
import ./page { Page, Refusal }
import ./pairs
import ./playing { game_in_year, hear, play, skip_to, skip_year }
import ./reading
import ./schemes
import ./shape { Shape }

test "the game ends after the thirtieth festival, and the album stays open" {
  var game = Game(1)
  _ = play(edit game, "festival;build 3 5;go;down;home")
  skip_to(edit game, 30)
  expect game.club.year == 30 and not game.is_over()
  ending = skip_year(edit game).text()
  expect ending.contains("You won 0 of 30 festivals, with 40 points")
    and ending.contains("Laia is 35")
  expect hear(edit game, each("festival", "feast")).starts_with("Your thirty years are done")
  expect hear(edit game, "album").contains("3 de 5")
}

test "a loss in year 30 ends with vermouth all round" {
  var game = game_in_year(1, 30)
  expect reading.prose(skip_year(edit game)).contains(
    "The day is Montaltiu's. You stand them a vermouth, as is proper, and they stand you two. ── Thirty years"
  )
}

test "won, tied or lost, a day only speaks of next year if there is one" {
  var game = Game(1)
  game.club.year = each(1..=30)
  game.seasons = List.filled(game.club.year - 1, Season { ours: 0, theirs: 0 })
  (ours, theirs) = (each(Outcome.all), each(Outcome.fell, :safely_down))
  tower = Shape { width: 3, height: 6 }
  game.day = Day {
    is_raining: false,
    attempts: [Attempt { shape: tower, outcome: ours }],
    rivals: List.filled(3, Attempt { shape: tower, outcome: theirs }),
  }

  text = reading.prose(play(edit game, "home"))
  expect text.contains("next year")
    == (text.contains("The day is Montaltiu's") and not game.is_over())
}

// Year 30, with no feud to see to and a rival who has a grudge.
fn last_year_with_a_grudge() -> Game {
  var game = game_in_year(1, 29)
  _ = play(edit game, "flat nil;flat rita")
  skip_to(edit game, 30)
  expect hear(edit game, "lunch joan ona")
    .ends_with("goes from 96% to 98%.\nRestless, and no longer in the 3 de 6: Elisa.\n")
  game
}

test "in year 30 Remei skips peace, though it's still allowed" {
  var game = last_year_with_a_grudge()
  expect hear(edit game, "advice").ends_with("Try `plan 3 7`, then `rehearse`.\n")
  expect hear(edit game, "peace").starts_with("You take the whole club over to Montaltiu")
}

test "in year 30 lunch makes no match, and costs no Sunday for trying" {
  var game = last_year_with_a_grudge()
  expect reading.prose(play(edit game, "lunch rita carles"))
    == "Rita and Carles have no feud to mend, and there's no match to be made just now."
  expect game.prompt().starts_with("[Year 30, 3 Sundays free")
}

test "in year 30 pair ends at their trust" {
  var game = last_year_with_a_grudge()
  expect reading.prose(play(edit game, "pair rita laia"))
    == "Rita will stand on Laia's shoulders every Friday from now on. Their trust is 12."
}

test "a Sunday counts on the winter in every year but the last" {
  set_time_limit(300s)
  var game = Game(each(1..=2))
  game.club.year = each(1..=30)
  has_winter = game.club.year < 30

  feud = game.club.feuds[0]
  _ = play(edit game, "lunch {game.club.names([feud.one, feud.other])}")
  expect game.club.feuds.is_empty()

  with_no_grudge = hear(edit game, "advice")
  game.rival.grudge = 3
  advised = hear(edit game, "advice")
  expect if has_winter { advised.ends_with("Try `peace`.\n") } else { advised == with_no_grudge }

  var matches = 0
  for one in game.club.members() {
    for other in game.club.members().filter(each => each < one) {
      var trial = copy game.club, lunched = Page {}, paired = Page {}
      schemes.lunch(edit trial, one, other, edit game.rng, edit lunched) catch Refusal(_) {}
      if trial.courting is not none { matches += 1 }

      pairs.form(edit trial, one, other, edit paired) catch Refusal(_) { continue }
      (answer, trust) = (reading.prose(paired), trial.trust.between(one, other))
      expect answer.contains("Their trust is {trust}, and grows by 12 a year. ") == has_winter
      expect answer.ends_with("Their trust is {trust}.") != has_winter
    }
  }

  expect (matches > 0) == has_winter
}

test "the news that opens year 30 names the restless, and a club that never built has its ending" {
  var game = game_in_year(5, 29)
  expect reading.prose(skip_year(edit game))
    .ends_with("may leave unless given a place this year: Enric, Adrià, Nil and Irene.")
  expect reading.prose(skip_year(edit game)).contains(
    "Some clubs do worse with nine. • You won 0 of 30 festivals, with 0 points in all. • Nobody trusts anybody more than Laia and Cesc do."
  )
  for line in ["festival", "dream 30"] {
    expect hear(edit game, line)
      == "Your thirty years are done. Someone else has the whistle now.\n"
  }

  expect hear(edit game, "album") == "The clubhouse wall is bare, so far.\n"
  expect reading.life_table(play(edit game, "who laia"))
    == [reading.LifeRow { year: 30, age: 35, weighs: 83, carries: 209 }]
}
