import ./game { Game }
import ./playing { game_in_year, hear, play }

test "a tower can be planned, changed and explained" {
  var game = Game(1)
  expect hear(edit game, "towers").contains("needs a bigger pinya")
  expect hear(edit game, "plan 3 de 7").contains("3 de 7, for 250 points")
  expect hear(edit game, "plan 3 8").contains("it can only be rehearsed")
  tower = game.plans.current
  (first, second) = (game.club.name(tower.people[0]), game.club.name(tower.people[1]))
  _ = play(edit game, "swap {first} and {second}")
  expect game.plans.current.people[0] == tower.people[1]
  expect hear(edit game, "why {first}").starts_with("{first}, a baix, carries")
  expect hear(edit game, "loads").contains(second)
}

test "a club with just enough people for a tower can plan it" {
  var game = game_in_year(105, 2)
  ages = game.club.members().map(id => game.club.people[id].age).sorted()
  expect ages.size == 25 and ages[..6] == [6, 7, 8, 9, 10, 12]
  expect hear(edit game, "plan 4 8").contains("On the blackboard: 4 de 8")
}
