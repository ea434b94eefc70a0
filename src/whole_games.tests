// How far a club gets in thirty years, with advice and without.
import ./advice
import ./game { Game }
import ./playing { play_and_check }
import ./shape
import ./wobble

fn follow_advice(edit game: Game) {
  while game.sundays > 0 {
    before = game.sundays
    for line in advice.suggest(game.club, game.plans, game.rival, game.sundays).commands {
      _ = play_and_check(edit game, line)
    }

    expect game.sundays < before
  }
}

// Always tries the tower that's worth the most on average, and never calls one down.
fn play_festival(edit game: Game) {
  _ = play_and_check(edit game, "festival")
  while game.day is some(day) {
    if game.climb is some(attempt) {
      _ = play_and_check(edit game, if attempt.is_crowned { "down" } else { "go" })
      continue
    }

    open = shape.all().filter(each => each.height >= 6 and not day.has_completed(each))
    towers = open.filter_map(each => game.plans.safe_lineup_for(game.club, each))
    best = towers.find_max_by(
      tower => wobble.odds(game.club, tower, day.is_raining) * F64(tower.shape.points())
    )
    _ = play_and_check(
      edit game,
      if best is some(at) { "build {towers[at].shape.name()}" } else { "home" },
    )
  }
}

fn first_year_of(game: Game, height: Int) -> Int? {
  game.album.first_where(each => each.shape.height == height)?.year
}

test "a club that takes advice reaches nine storeys, but not for many years" {
  set_time_limit(300s)
  var game = Game(4)
  while not game.is_over() {
    follow_advice(edit game)
    play_festival(edit game)
  }

  expect first_year_of(game, 9) is some(year) and year >= 12
  expect game.club.people[game.club.star()].journey.size >= 5
}

test "a club that never schemes doesn't" {
  set_time_limit(300s)
  var game = Game(4)
  while not game.is_over() { play_festival(edit game) }
  expect first_year_of(game, 7) is not none and first_year_of(game, 9) is none
}
