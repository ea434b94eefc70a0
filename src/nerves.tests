// What `steady` takes from a climber's nerves, and what a fall adds to them.
import ./fixtures { festival_day }
import ./game { Game }
import ./playing { hear, play }
import ./reading

// What `why` puts down to someone's nerves.
fn nerves_of(edit game: Game, name: Str) -> Int {
  why = reading.account(play(edit game, "why {name}"))
  why.causes.filter(cause => cause.1.starts_with("nerves")).sum(cause => cause.0)
}

test "a quiet word takes away one person's nerves, once a tower" {
  var game = festival_day(false)
  _ = play(edit game, "build 3 6;up;up")
  names = game.plans.current.people[..9].map(id => game.club.name(id))
  var nervous = List<Text>()
  for name in names {
    if nerves_of(edit game, name) > 0 { nervous.push(name) }
  }

  _ = play(edit game, "steady {nervous[0]}")
  expect hear(edit game, "steady {nervous[1]}").starts_with("One quiet word")
  expect nerves_of(edit game, nervous[0]) == 0 and nerves_of(edit game, nervous[1]) > 0
}

test "a fall adds to people's nerves for the rest of the day, and no longer" {
  var game = festival_day(false)
  _ = play(edit game, "plan 2 7")
  baix = game.plans.current.people[0]
  name = game.club.name(baix)
  usual = nerves_of(edit game, name)
  for edit one in game.club.people { one.balance = 0 }
  _ = play(edit game, "build")
  while game.climb is not none { _ = play(edit game, "") }
  expect nerves_of(edit game, name) == usual + 6
  _ = play(edit game, "home")
  expect game.club.people.all(one => not one.is_shaken)
}
