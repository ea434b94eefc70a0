// How many Sundays there are, and what each scheme costs.
import ./playing { hear, play }

test "there are four Sundays a year, and a refused scheme doesn't use one" {
  var game = Game(1)
  _ = play(edit game, "feast;lunch laia laia;rehearse;train")
  expect game.prompt().starts_with("[Year 1, 1 Sunday free")
  expect hear(edit game, "feast;feast").contains("no Sundays left")
  expect hear(edit game, "festival;feast").contains("too late")
  _ = play(edit game, "home")
  expect game.prompt().starts_with("[Year 2, 4 Sundays free")
}

test "a neighbour costs one Sunday, and a rival's climber two" {
  var game = Game(1)
  neighbour = game.club.name(game.club.with_standing(:neighbour)[0])
  theirs = game.club.with_standing(:rival).map(id => game.club.name(id))
  expect hear(edit game, "town").contains(neighbour)
  expect hear(edit game, "invite {theirs[0]}").contains("isn't waiting to be asked")
  _ = play(edit game, "invite {neighbour};flat {theirs[0]}")
  expect hear(edit game, "flat {theirs[1]}") == "That takes 2 Sundays, and you have 1.\n"
  expect game.club.members().size == 25 and game.club.crowd == 78
}
