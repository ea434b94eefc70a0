// How many Sundays there are, and what the schemes cost and do when they're typed.
import ./playing { hear, play, skip_to }
import ./reading { prose }

test "there are four Sundays a year, and a refused scheme doesn't use one" {
  var game = Game(1)
  _ = play(edit game, "feast;lunch laia laia;rehearse;train")
  expect game.prompt().starts_with("[Year 1, 1 Sunday free")
  expect hear(edit game, "feast;feast").contains("no Sundays left")
  expect hear(edit game, "festival;feast").contains("too late")
  _ = play(edit game, "home")
  expect game.prompt().starts_with("[Year 2, 4 Sundays free")
}

test "a neighbour costs one Sunday, and a rival's climber two" {
  var game = Game(1)
  neighbour = game.club.name(game.club.with_standing(:neighbour)[0])
  theirs = game.club.with_standing(:rival).map(id => game.club.name(id))
  expect hear(edit game, "town").contains(neighbour)
  expect hear(edit game, "invite {theirs[0]}").contains("isn't waiting to be asked")
  _ = play(edit game, "invite {neighbour};flat {theirs[0]}")
  expect hear(edit game, "flat {theirs[1]}") == "That takes 2 Sundays, and you have 1.\n"
  expect game.club.members().size == 25 and game.club.crowd == 78
}

test "recruits leave the town's page, and peace mends what poaching did" {
  var game = Game(1)
  before = hear(edit game, "town")
  expect before.contains("  Víctor Coll    24  83      164       17  lively  bus driver\n")
  expect before.contains("  Carla Pujol     7  17       27       67  jumpy   schoolgirl\n")
  expect hear(edit game, "invite victor")
    .starts_with("Víctor (24, 83 kg) comes along just to watch")
  expect prose(play(edit game, "flat carla")).ends_with(
    "to Carla's parents. By the end of the month, Carla is wearing your shirt, all 17 kg of her. In Montaltiu, Baltasar Pou has been seen writing in a small black notebook."
  )
  expect hear(edit game, "flat jaume") == "That takes 2 Sundays, and you have 1.\n"
  expect prose(play(edit game, "peace"))
    .ends_with("Afterwards Baltasar Pou is being insufferably gracious.")
  expect hear(edit game, "peace") == "There are no Sundays left. It's time for the `festival`.\n"
  after = hear(edit game, "town")
  expect after.contains("Jaume") and not after.contains("Víctor") and not after.contains("Carla")
}

test "a rehearsal's trust counts towards a pair's, and a new pair says which old one it breaks" {
  var game = Game(3)
  enxaneta = "  enxaneta   Laia       23.1      0.0        33  Andreu"
  expect hear(edit game, "loads").contains("{enxaneta} 20 ")
  expect hear(edit game, "rehearse;loads").contains("{enxaneta} 22 ")
  expect prose(play(edit game, "pair laia arlet")).ends_with("too heavy for it in year 11.")
  expect hear(edit game, "pair laia emma").starts_with("Laia gives up practising on Arlet.\n")
  expect prose(play(edit game, "pair andreu emma"))
    == "Laia gives up practising on Emma. Andreu will stand on Emma's shoulders every Friday from now on. Their trust is 34, and grows by 12 a year. At this rate Andreu will be too heavy for it in year 9."
  expect prose(play(edit game, "pairs")).ends_with("good years ahead Andreu Emma 34 7")
  expect hear(edit game, "festival;feast") == "It's too late for that. The gralles are playing!\n"
  expect hear(edit game, "wait") == "There isn't a cloud to wait for.\n"
  _ = play(edit game, "home")
  skip_to(edit game, 3)
  expect prose(play(edit game, "pairs")).ends_with("good years ahead Andreu Emma 58 5")
}
