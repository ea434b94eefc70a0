import ./fixtures { small_club, three_of_six }
import ./planner

test "a sound tower is allowed, so long as the pinya could catch it" {
  var club = Club { ..small_club(), crowd: 40 }
  check(club, three_of_six(club))
  club.crowd = 39
  expect check(club, three_of_six(club)) fails Refusal {
    why: "It takes a pinya of 40 to catch 6 storeys, and you have 39.",
  }
}

test "children stay out of the base, and grown-ups off the top" {
  var club = small_club()
  club.people[club.find("Pau")].age = 17
  expect check(club, three_of_six(club)) fails Refusal {
    why: "Pau is 17, and to be a baix you must be at least 18.",
  }

  expect check_age(club, club.find("Jordi"), :enxaneta) fails Refusal {
    why: "Jordi is 22, and to be enxaneta you must be no older than 12.",
  }
}

test "nobody is put under half as much again as they can carry" {
  var club = small_club()
  club.people[club.find("Biel")].sinew = 35
  expect check(club, three_of_six(club)) fails Refusal {
    why: "Biel would be under 101 kg, and is good for 56. The club won't ask that of anyone.",
  }
}

test "each storey has its ages, and each height its pinya" {
  ages = Role.all.map(role => List.filled_by(63, age => age).filter(age => role.suits(age)))
  expect ages.map(suited => (suited[0], suited[suited.size - 1]))
    == [(18, 62), (16, 62), (13, 62), (11, 62), (11, 62), (11, 62), (7, 15), (6, 12), (6, 12)]
  expect [5, 6, 7, 8, 9].map(height => shape.crowd_needed(height)) == [30, 40, 70, 150, 210]
}

// `top` relies on this, since the lower tower isn't checked again.
test "sending the children up early never asks more of anyone" (seed: u8, wanted: Shape) {
  club = fixtures.big_game(seed).club
  tower = planner.propose(club, wanted)
  planned = wobble.at_full_height(club, tower)
  for trunk in 2..=wanted.trunk() {
    lower = tower.shortened(trunk)
    check_crowd(club, lower.shape)
    for at, state in wobble.at_full_height(club, lower) {
      id = lower.people[at]
      was = planned[tower.people.find(id) else panic("nobody is brought in")]
      expect lower.role_of(id) == tower.role_of(id)
      expect state.load <= was.load and state.capacity >= was.capacity
    }
  }
}
