import random
import ./fixtures { small_club }

const three_of_six = Shape { width: 3, height: 6 }

test "a pair who trust each other are put one on the other" {
  var club = small_club()
  (lower, upper) = (club.find("Roc"), club.find("Pol"))
  club.trust.build(lower, upper, 80)
  tower = propose(club, three_of_six)
  expect tower.place_of(upper) is some(place) and tower.beneath(place) == [lower]
}

test "a tower that needs more people than there are is refused" {
  expect propose(small_club(), Shape { width: 4, height: 6 }) fails Refusal { .. }
}

// Places can all be filled unless some span of ages has more places than people (Hall's theorem).
fn has_enough(ages: [Int], wanted: Shape) -> Bool {
  roles = wanted.places().map(place => wanted.role(place.storey))
  roles.all(from => roles.all(to => {
    places = roles.count(role => from.youngest <= role.youngest and role.oldest <= to.oldest)
    places <= ages.count(age => from.youngest <= age <= to.oldest)
  }))
}

test "a tower is refused only if there's no way at all to fill it" {
  wanted = each(shape.all())
  var rng = random.new(1), filled = 0
  for _ in 0..60 {
    // One person for each place, at about the youngest that it allows.
    var club = Club {}
    for place in wanted.places() {
      id = club.add_stranger(edit rng, wanted.role(place.storey).youngest, :member)
      club.people[id].age += rng.between(-1, 4)
    }

    is_possible = has_enough(club.people.map(one => one.age), wanted)
    tower = first_draft(club, wanted) catch Refusal(_) {
      expect not is_possible
      continue
    }

    expect tower.people.all(id => tower.role_of(id)?.suits(club.people[id].age) == true)
    filled += 1
  }

  expect filled > 0
}

test "every new club can safely build six storeys" {
  var rng = random.new(each(0..25))
  founded = club.found(edit rng)
  tower = propose(founded, three_of_six)
  safety.check(founded, tower)
  expect wobble.odds(founded, tower, false) > 0.8
}
