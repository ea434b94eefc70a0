import ./fixtures { small_club }

test "a swap is remembered while another tower is on the board, until a replan" {
  club = small_club()
  var plans = Plans(club, Shape { width: 3, height: 6 })
  proposed = plans.current
  plans.swap(club, club.find("Mar"), proposed.people[9])
  swapped = plans.current
  expect swapped != proposed

  plans.choose(club, simplest)
  plans.choose(club, proposed.shape)
  expect plans.current == swapped
  plans.replan(club)
  plans.choose(club, proposed.shape)
  expect plans.current == proposed
}

test "a swap that puts a child at the base is refused, and changes nothing" {
  club = small_club()
  var plans = Plans(club, Shape { width: 3, height: 6 })
  before = plans
  expect plans.swap(club, club.find("Pau"), club.find("Lia")) fails Refusal { .. }
  expect plans == before
}
