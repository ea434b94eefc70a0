import ./fixtures { small_club, three_of_six }

test "a lineup with a gap, or with someone twice, is refused" {
  club = small_club()
  var people = three_of_six(club).people
  expect Lineup.of(Shape { width: 4, height: 6 }, people) is none
  people[5] = people[0]
  expect Lineup.of(Shape { width: 3, height: 6 }, people) is none
}

test "putting someone in a place swaps them, or brings them in" {
  club = small_club()
  var tower = three_of_six(club)
  tower.put(0, club.find("Pol"))
  tower.put(1, club.find("Jordi"))
  expect club.names(tower.storey(0)) == "Pol, Jordi and Roc"
  expect club.names(tower.storey(1)) == "Biel, Pau and Nil"
}

test "a shortened tower keeps its base and its children" {
  club = small_club()
  lower = three_of_six(club).shortened(2)
  expect lower.shape.name() == "3 de 5" and club.names(lower.storey(2)) == "Berta and Clara"
}

test "only those who have stood one on the other gain trust" {
  var club = small_club()
  three_of_six(club).build_trust(edit club, 4, 5)
  pairs = club.trust.strongest().map(((a, b)) => "{club.name(a)}-{club.name(b)}").join(" ")
  expect pairs
    == "Pau-Biel Quim-Pol Roc-Nil Biel-Ona Pol-Aina Nil-Neus Ona-Berta Aina-Clara Neus-Clara"
  expect club.trust.between(club.find("Clara"), club.find("Neus")) == 5
}

test "the trunk is everyone below the dosos" {
  club = small_club()
  expect club.names(three_of_six(club).trunk_people())
    == "Pau, Quim, Roc, Biel, Pol, Nil, Ona, Aina and Neus"
}
