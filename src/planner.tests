import random
import ./fixtures { small_club }

const three_of_six = Shape { width: 3, height: 6 }

test "a pair who trust each other are put one on the other" {
  var club = small_club()
  (lower, upper) = (club.find("Roc"), club.find("Pol"))
  club.trust.build(lower, upper, 80)
  tower = propose(club, three_of_six)
  expect tower.place_of(upper) is some(place) and tower.beneath(place) == [lower]
}

test "a tower that needs more people than there are is refused" {
  expect propose(small_club(), Shape { width: 4, height: 6 }) fails Refusal { .. }
}

test "every new club can safely build six storeys" {
  var rng = random.new(each(0..25))
  founded = club.found(edit rng)
  tower = propose(founded, three_of_six)
  safety.check(founded, tower)
  expect wobble.odds(founded, tower, false) > 0.8
}
