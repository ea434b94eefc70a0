import ./fixtures { small_club, three_of_six }

fn clumsy_club() -> Club {
  var club = small_club()
  for edit one in club.people { one.balance = 0 }
  club
}

fn Climb.see_through(edit self, club: Club, edit rng: Rng) -> Outcome {
  loop {
    if @outcome() is some(outcome) { return outcome }
    if @is_crowned { @lower(club, edit rng) } else { @rise(club, edit rng) }
  }
}

test "the odds that are shown are the odds that are played" {
  club = clumsy_club()
  tower = three_of_six(club)
  var rng = random.new(1), tally = Map<Outcome, Int>()
  for _ in 0..4000 {
    var climb = Climb(club, tower, true, edit rng)
    tally.increment(climb.see_through(club, edit rng))
  }

  promised = wobble.odds(club, tower, true)
  expect 0.2 < promised < 0.8
  expect (F64(tally.get(:safely_down) else 0) / 4000.0 - promised).abs() < 0.025
  expect tally.has(:fell) and tally.has(:fell_after_crowning)
}

test "the odds on the blackboard don't count a fall before anyone has left the ground" {
  club = small_club()
  tower = three_of_six(club)
  expect wobble.odds(club, tower, true) == wobble.odds(club, tower, true, standing: 1)
}

test "a crowned tower isn't over until its last storey is down" {
  club = small_club()
  var rng = random.new(1)
  var climb = Climb(club, three_of_six(club), false, edit rng)
  for _ in 0..5 { climb.rise(club, edit rng) }
  for _ in 0..6 {
    expect climb.is_crowned and climb.outcome() is none
    climb.lower(club, edit rng)
  }

  expect climb.outcome() == :safely_down
}

test "the children can go up early, for a lower tower" {
  club = small_club()
  var rng = random.new(1)
  var climb = Climb(club, three_of_six(club), false, edit rng)
  expect climb.settle_for_less() fails Refusal { .. }
  climb.rise(club, edit rng)
  climb.settle_for_less()
  expect climb.see_through(club, edit rng) == :safely_down and climb.tower.shape.height == 5
}

test "one person can be steadied, if they're up" {
  club = small_club()
  var rng = random.new(1)
  var climb = Climb(club, three_of_six(club), false, edit rng)
  climb.nerves = [9, 9, 0]
  expect climb.steady(club.find("Lia")) fails Refusal { .. }
  expect climb.steady(club.find("Roc")) fails Refusal { .. }
  climb.steady(club.find("Pau"))
  expect climb.steady(club.find("Quim")) fails Refusal { .. }
  expect climb.states(club).map(state => state.nerves) == [0, 9, 0]
}
