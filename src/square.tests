// The course of festival day: its rounds, and a tower going up and coming down.
import ./playing { hear, play, skip_year }
import ./reading { between }

test "a tower goes up a storey at a time, and scores only when it's down" {
  var game = Game(1)
  expect hear(edit game, "build").starts_with("That's for the day itself")
  for line in ["festival", "build 3 5"] { expect not hear(edit game, line).contains("segons") }
  expect hear(edit game, "up").contains("segons")
  expect hear(edit game, "home").starts_with("Not with people in the air")
  expect hear(edit game, "go").contains("aleta") and game.day?.attempts == []
  expect hear(edit game, "down").contains("Descarregat")
  expect game.prompt().starts_with("[Round 2, 40 to ")
  expect hear(edit game, "build 3 5").starts_with("You've done the 3 de 5 today")
  expect hear(edit game, "build 3 6;up;top").contains("You've done the 3 de 5 today")
}

test "a tower that's been done today isn't offered again" {
  var game = Game(1)
  _ = play(edit game, "festival;build 3 5;go;down")
  towers = hear(edit game, "towers")
  for line in ["build 3 6", "up"] { expect not hear(edit game, line).contains("top:") }
  expect not game.prompt().contains("top")
  expect between(towers, "3 de 5", "\n").ends_with(" done today")
}

test "three rounds make a day, and then it's next year" {
  var game = Game(1)
  _ = play(edit game, "festival")
  for _ in 0..5 { _ = play(edit game, "build;down") }
  expect game.club.year == 1
  expect hear(edit game, "build;down").contains("The day's tally")
  expect game.club.year == 2 and game.day is none
}

test "the rival has all three rounds, even if you go home early" {
  var game = Game(1)
  expect skip_year(edit game).text().contains("The day is Montaltiu's")
  expect game.seasons[0].ours == 0 and game.seasons[0].theirs > 300
}

test "after two rounds of rain, a tower is steadied and topped out early in the last" {
  var game = Game(1)
  expect hear(edit game, "festival;advice").starts_with("Remei is in the pinya")
  expect hear(edit game, "wait").starts_with("You wait under the arcades. It only rains harder.\n")
  expect hear(edit game, "wait").starts_with("You wait under the arcades, and the sun comes out.")
  expect hear(edit game, "build 3 7;top") == "It needs two storeys before the children can go up.\n"
  expect hear(edit game, "up;up").ends_with(
    "  up: 85% to finish the 3 de 7, for 250\n  top: 97% to finish it as a 3 de 6, for 100\n"
  )
  expect hear(edit game, "why roc").contains(" 119.5 kg and is quivering.\n   32  nerves\n")
  expect hear(edit game, "steady laia") == "They aren't up there.\n"
  expect hear(edit game, "steady roc").contains("  up: 95% to finish the 3 de 7")
  expect hear(edit game, "steady miquel") == "One quiet word is all that a tower can hear.\n"
  expect hear(edit game, "why roc").contains(" 119.5 kg and is solid.\n    0  wobble in all.")
  expect hear(edit game, "top").ends_with("  up: 99% to finish the 3 de 6, for 100\n")
  expect hear(edit game, "go;up") == "There's only sky up there. Bring it `down`.\n"
  expect hear(edit game, "down;album")
    .ends_with("  Year  1  your first 3 de 6, crowned by Marina Rovira\n")
  expect game.club.year == 2
}
