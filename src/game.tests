fn Game.hear(edit self, line: Str) -> Text { @respond(line).text() }

test "a tower can be planned, changed and explained" {
  var game = Game(1)
  expect game.hear("towers").contains("needs a bigger pinya")
  expect game.hear("plan 3 de 7").contains("3 de 7, for 250 points")
  tower = game.plans.current
  (first, second) = (game.club.name(tower.people[0]), game.club.name(tower.people[1]))
  _ = game.hear("swap {first} and {second}")
  expect game.plans.current.people[0] == tower.people[1]
  expect game.hear("why {first}").starts_with("{first}, a baix, carries")
  expect game.hear("loads").contains(second)
}

test "a command with the wrong words gets a hint" {
  var game = Game(1)
  expect game.hear("swap").starts_with("Try `swap NAME NAME`")
  expect game.hear("plan 3 99999999999999999999").starts_with("A tower is 2, 3 or 4 wide")
}

fn Game.hear_all(edit self, lines: Str) -> Text {
  lines.split(';').map(line => @hear(line)).join("")
}

test "a tower goes up a storey at a time, and scores only when it's down" {
  var game = Game(1)
  expect game.hear("build").starts_with("That's for the day itself")
  expect not game.hear_all("festival;build 3 5").contains("segons")
  expect game.hear("up").contains("segons")
  expect game.hear("home").starts_with("Not with people in the air")
  expect game.hear("go").contains("aleta") and game.day?.attempts == []
  expect game.hear("down").contains("Descarregat")
  expect game.prompt().starts_with("[Round 2, 40 to ")
  expect game.hear("build 3 5").starts_with("You've done the 3 de 5 today")
  expect game.hear_all("build 3 6;up;top").contains("You've done the 3 de 5 today")
}

test "three rounds make a day, and then it's next year" {
  var game = Game(1)
  _ = game.hear("festival")
  for _ in 0..5 { _ = game.hear_all("build;down") }
  expect game.club.year == 1
  expect game.hear_all("build;down").contains("The day's tally")
  expect game.club.year == 2 and game.day is none
}

test "a success gets a poster, and the first of its kind is kept" {
  var game = Game(1)
  expect not game.hear_all("festival;build 3 5;go").contains("PRESENT THE STUPENDOUS")
  expect game.hear("down").contains("NEVER BEFORE")
  first = game.hear("poster 3 5")
  again = game.hear_all("home;festival;build 3 5;go;down")
  expect again.contains("PRESENT THE STUPENDOUS") and not again.contains("NEVER BEFORE")
  expect game.hear("poster 3 5") == first and game.hear("album").contains("the first 3 de 5")
}

test "there are four Sundays a year, and a refused scheme doesn't use one" {
  var game = Game(1)
  _ = game.hear_all("feast;lunch laia laia;rehearse;train")
  expect game.prompt().starts_with("[Year 1, 1 Sunday free")
  expect game.hear_all("feast;feast").contains("no Sundays left")
  expect game.hear_all("festival;feast").contains("too late")
  _ = game.hear("home")
  expect game.prompt().starts_with("[Year 2, 4 Sundays free")
}

test "a neighbour costs one Sunday, and a rival's climber two" {
  var game = Game(1)
  neighbour = game.club.name(game.club.with_standing(:neighbour)[0])
  theirs = game.club.with_standing(:rival).map(id => game.club.name(id))
  expect game.hear("town").contains(neighbour)
  expect game.hear("invite {theirs[0]}").contains("isn't waiting to be asked")
  _ = game.hear_all("invite {neighbour};flat {theirs[0]}")
  expect game.hear("flat {theirs[1]}") == "That takes 2 Sundays, and you have 1.\n"
  expect game.club.members().size == 25
}

test "the rival has all three rounds, even if you go home early" {
  var game = Game(1)
  expect game.hear_all("festival;home").contains("The day is Montaltiu's")
  expect game.seasons[0].ours == 0 and game.seasons[0].theirs > 300
}

test "the game ends after the thirtieth festival, and the album stays open" {
  var game = Game(1)
  _ = game.hear_all("festival;build 3 5;go;down;home")
  for _ in 2..30 { _ = game.hear_all("festival;home") }
  expect game.club.year == 30 and not game.is_over()
  ending = game.hear_all("festival;home")
  expect ending.contains("You won 0 of 30 festivals, with 40 points")
    and ending.contains("Laia is 35")
  expect game.hear(each("festival", "feast")).starts_with("Your thirty years are done")
  expect game.hear("album").contains("3 de 5")
}
