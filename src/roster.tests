import random
import ./fixtures { small_club }
import ./game { Game }
import ./playing { play }

test "the best climber works her way down from the top" {
  var rng = random.new(1)
  founded = club.found(edit rng)
  laia = founded.people[founded.star()]
  roles = List.filled_by(30, years => suited_role(laia, years))
  expect roles[0] == :enxaneta and roles[29] == :baix
  expect roles.map(role => -Int(role)).is_sorted()
}

test "a person's page looks ahead, and names the partners who'd last" {
  var out = Page {}
  small = small_club()
  show_person(small, small.find("Biel"), edit out)
  text = out.text().replace("\n", " ")
  expect text.contains("to stand on: Pau 30, Quim 30, Roc 30 and Jordi 30.")
  expect text.contains("    11   32  74      178  segons")
}

test "the future has today's children in the trunk" {
  var out = Page {}
  show_future(small_club(), 17, edit out)
  expect out.text().contains("enxaneta   nobody yet") and out.text().contains("quarts     Lia:60")
  expect show_future(small_club(), each(0, 31, Int.min_value()), edit out) fails page.Refusal { .. }
}

test "a journey leaves out the steps back up" {
  var one = copy small_club().people[0]
  for year, role in [Role.dos, :quart, :quint, :segon] {
    one.journey.push(Debut { role, year: year + 1 })
  }

  expect journey(one) == "dosos (1) → quarts (2) → segons (4)"
}

test "club lists the members from the lightest, with their places on the blackboard" {
  var game = Game(1)
  lines = play(edit game, "club").lines.map(line => line.text)
  expect lines[1].starts_with("── The club: 23 climbers, and 75 in the pinya ─")
  expect lines[2..6] == [
    "                 age  kg  carries  balance  temper  in the 3 de 6",
    "  Marina Rovira    9  21       26       33  calm    enxaneta",
    "  Laia Roig        6  23       33       70  calm    acotxador",
    "  Iu Bosch         7  25       27       43  lively  -",
  ]
  expect lines[25..] == ["  Andreu Ferrer   39  91      159       26  jumpy   baixos"]
}
