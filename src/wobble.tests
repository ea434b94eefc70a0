import ./club { Feud }
import ./fixtures { small_club, three_of_six }

fn at_the_top(club: Club, name: Str, is_raining: Bool = false) -> Wobble {
  tower = three_of_six(club)
  at = tower.people.find(club.find(name)) else panic("they're in the tower")
  wobbles(club, tower, Stage { standing: 6 }, is_raining)[at]
}

test "a person carries the people above, and only those who are up" {
  club = small_club()

  // Biel, Ona, Berta, and half of Eva and Lia.
  expect at_the_top(club, "Pau").load == 700 + 520 + 282 + 203
  expect wobbles(club, three_of_six(club), Stage { standing: 2 }, false)[0].load == 700
}

test "trust steadies its own joint, and no other" {
  var club = small_club()
  expect at_the_top(club, "Biel").causes() == [(:strangers, 12)]
  club.trust.build(club.find("Pau"), club.find("Biel"), 100)
  expect at_the_top(club, "Biel").total() == 0 and at_the_top(club, "Pol").total() == 12
}

test "a feud is worst within earshot, and harmless if one of the two sits out" {
  var club = small_club()
  for enemy in ["Pol", "Jordi"] {
    club.feuds.push(Feud { one: club.find("Pau"), other: club.find(enemy), over: "a goat" })
  }

  club.feuds.push(Feud { one: club.find("Ona"), other: club.find("Roc"), over: "a wall" })
  expect ["Pau", "Pol", "Ona", "Roc", "Quim"].map(name => at_the_top(club, name).feud)
    == [18, 18, 8, 8, 0]
}

test "weakness, poor balance, a heavy climber and rain each show as themselves" {
  var club = small_club()
  ona = club.find("Ona")
  club.people[club.find("Biel")].sinew = 60
  club.people[ona].balance = 6
  club.people[ona].frame = 780
  expect at_the_top(club, "Biel").causes()[0].0 == :strain
  expect at_the_top(club, "Ona", true).causes()
    == [(:top_heavy, 13), (:sway, 12), (:strangers, 12), (:rain, 5)]
}

test "the odds fall in the rain, and with bad nerves" {
  club = small_club()
  tower = three_of_six(club)
  expect 0.0 < odds(club, tower, true) < odds(club, tower, false) < 1.0
  expect odds(club, tower, false, 2, [0, 0, 0, 24, 24, 24]) < odds(club, tower, false, 2, [0; 6])
}
