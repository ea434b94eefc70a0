import random
import ./fixtures { small_club }
import ./shape { Role }

const three_of_six = Shape { width: 3, height: 6 }

test "a pair who trust each other are put one on the other" {
  var club = small_club()
  (lower, upper) = (club.find("Roc"), club.find("Pol"))
  club.trust.build(lower, upper, 80)
  tower = propose(club, three_of_six)
  expect tower.place_of(upper) is some(place) and tower.beneath(place) == [lower]
}

test "a tower that needs more people than there are is refused" {
  expect propose(small_club(), Shape { width: 4, height: 6 }) fails Refusal { .. }
}

// Places can all be filled unless some span of ages has more places than people (Hall's theorem).
fn has_enough(ages: [Int], roles: [Role]) -> Bool {
  roles.all(from => roles.all(to => {
    places = roles.count(role => from.youngest <= role.youngest and role.oldest <= to.oldest)
    places <= ages.count(age => from.youngest <= age <= to.oldest)
  }))
}

test "a tower is refused only if there's no way at all to fill it" {
  (wanted, share_given) = (each(shape.all()), each(0.0, 0.4))
  var rng = random.new(1), filled = 0
  for _ in 0..60 {
    // One person for each place, at about the youngest that it allows.
    var club = Club {}, given = List<Id?>(), ages = List<Int>(), open = List<Role>()
    for place in wanted.places() {
      role = wanted.role(place.storey)
      id = club.add_stranger(edit rng, role.youngest, :member)
      if share_given > 0.0 and rng.chance(share_given) {
        given.push(id)
      } else {
        club.people[id].age += rng.between(-1, 4)
        given.push(none)
        ages.push(club.people[id].age)
        open.push(role)
      }
    }

    is_possible = has_enough(ages, open)
    tower = first_draft(club, wanted, given) catch Refusal(_) {
      expect not is_possible
      continue
    }

    expect tower.people.all(id => tower.role_of(id)?.suits(club.people[id].age) == true)
    filled += 1
  }

  expect filled > 0
}

test "those who are given places keep them, even if their standing partners are elsewhere" (
  seed: u16,
) {
  var rng = random.new(seed)
  var founded = club.found(edit rng)
  members = founded.members()
  for at, id in members {
    founded.people[id].practises_on = members.get(at + rng.between(1, 4))
  }

  wanted = Shape { width: 3, height: 7 }
  var given = List<Id?>()
  for place in wanted.places() {
    id = members[rng.below(members.size)]
    is_suited = wanted.role(place.storey).suits(founded.people[id].age) and not given.has(id)
    given.push(
      if is_suited and (founded.people[id].age > 15 or place.storey > 3) { id } else { none }
    )
  }

  tower = propose_around(founded, wanted, given)
  for at, id in tower.people {
    expect given[at] is none or given[at] == id
    expect tower.role_of(id)?.suits(founded.people[id].age) == true
  }
}

test "the places that aren't given are filled with some thought" {
  var club = small_club()
  (lower, upper) = (club.find("Roc"), club.find("Pol"))
  club.trust.build(lower, upper, 80)
  column = each(0..3)
  var given = List<Id?>.filled(13, none)
  given[column] = lower
  expect propose_around(club, three_of_six, given).storey(1)[column] == upper
}

test "every new club can safely build six storeys" {
  var rng = random.new(each(0..25))
  founded = club.found(edit rng)
  tower = propose(founded, three_of_six)
  safety.check(founded, tower)
  expect wobble.odds(founded, tower, false) > 0.8
}
