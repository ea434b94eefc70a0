// The clubs, towers and games that other tests start from, and `feet`, their model of who stands on
// whom. playing.tests plays a game from there.
import random { Rng }
import ./club { Club }
import ./game { Game }
import ./lineup { Lineup }
import ./person { Person }
import ./playing { play }
import ./shape { Shape }

// Three each of 80, 70 and 52 kilos, then four children, and a spare grown-up and child.
pub fn small_club() -> Club {
  bodies = [
    ("Pau", 22, 800),
    ("Quim", 22, 800),
    ("Roc", 22, 800),
    ("Biel", 22, 700),
    ("Pol", 22, 700),
    ("Nil", 22, 700),
    ("Ona", 22, 520),
    ("Aina", 22, 520),
    ("Neus", 22, 520),
    ("Berta", 10, 600),
    ("Clara", 10, 600),
    ("Eva", 8, 600),
    ("Lia", 6, 600),
    ("Jordi", 22, 750),
    ("Mar", 7, 600),
  ]

  Club {
    people: bodies.map(((name, age, frame)) => Person {
      name,
      family: "Puig",
      trade: "baker",
      is_woman: frame <= 600,
      age,
      frame,
      sinew: 120,
      balance: 60,
      temper: :lively,
    }),
  }
}

pub fn three_of_six(club: Club) -> Lineup {
  Lineup.of(Shape { width: 3, height: 6 }, club.ids().first_items(13)) else panic("13 are enough")
}

// A new game whose club is large and strong enough to start any tower, though the tall ones
// usually fall.
pub fn big_game(seed: Int) -> Game {
  var game = Game(seed)
  for age in [8, 10, 18, 20, 24, 26, 28, 30, 32, 34] {
    _ = game.club.add_stranger(edit game.rng, age, :member)
  }

  members = game.club.members()
  for one in members {
    game.club.people[one].sinew += 50
    for other in members.filter(each => each < one) {
      game.club.trust.build(one, other, game.rng.below(60))
    }
  }

  game.club.crowd = 210
  game
}

// A new game in which everyone has done some amount of training, from none to the most.
pub fn trained_game(seed: Int, edit rng: Rng) -> Game {
  var game = Game(seed)
  for edit one in game.club.people { one.fitness = rng.below(31) }
  game
}

// A game in its first round.
pub fn festival_day(is_raining: Bool) -> Game {
  for seed in 0..100 {
    var game = Game(seed)
    _ = play(edit game, "festival")
    if game.day?.is_raining == is_raining { return game }
  }

  panic("both kinds of weather are common")
}

// The columns of the storey below that someone has a foot on, written apart from the game's own.
pub fn feet(width: Int, height: Int, storey: Int, column: Int) -> List<Int> {
  if storey == 0 { return [] }
  if storey == height - 2 { return [0, 1] }
  if storey != height - 3 { return [column] }
  match (width, column) {
    (3, 1) => [1, 2]
    (4, 0) => [0, 1]
    (4, 1) => [2, 3]
    else => [column]
  }
}
