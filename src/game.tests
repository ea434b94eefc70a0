fn Game.hear(edit self, line: Str) -> Text { @respond(line).text() }

test "a tower can be planned, changed and explained" {
  var game = Game(1)
  expect game.hear("towers").contains("needs a bigger pinya")
  expect game.hear("plan 3 de 7").contains("3 de 7, for 250 points")
  tower = game.plans.current
  (first, second) = (game.club.name(tower.people[0]), game.club.name(tower.people[1]))
  _ = game.hear("swap {first} and {second}")
  expect game.plans.current.people[0] == tower.people[1]
  expect game.hear("why {first}").starts_with("{first}, a baix, carries")
  expect game.hear("loads").contains(second)
}

test "a command with the wrong words gets a hint" {
  var game = Game(1)
  expect game.hear("swap").starts_with("Try `swap NAME NAME`")
  expect game.hear("plan 3 99999999999999999999").starts_with("A tower is 2, 3 or 4 wide")
}
