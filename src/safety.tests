import ./fixtures { small_club, three_of_six }

test "a sound tower is allowed, so long as the pinya could catch it" {
  var club = Club { ..small_club(), crowd: 40 }
  check(club, three_of_six(club))
  club.crowd = 39
  expect check(club, three_of_six(club)) fails Refusal {
    why: "It takes a pinya of 40 to catch 6 storeys, and you have 39.",
  }
}

test "children stay out of the base, and grown-ups off the top" {
  var club = small_club()
  club.people[club.find("Pau")].age = 17
  expect check(club, three_of_six(club)) fails Refusal {
    why: "Pau is 17, and to be a baix you must be at least 18.",
  }

  expect check_age(club, club.find("Jordi"), :enxaneta) fails Refusal {
    why: "Jordi is 22, and to be enxaneta you must be no older than 12.",
  }
}

test "nobody is put under half as much again as they can carry" {
  var club = small_club()
  club.people[club.find("Biel")].sinew = 35
  expect check(club, three_of_six(club)) fails Refusal {
    why: "Biel would be under 101 kg, and is good for 56. The club won't ask that of anyone.",
  }
}
