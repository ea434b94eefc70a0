import ./fixtures { small_club, three_of_six }
import ./planner

fn clumsy_club() -> Club {
  var club = small_club()
  for edit one in club.people { one.balance = 0 }
  club
}

fn Climb.see_through(edit self, club: Club, edit rng: Rng) -> Outcome {
  loop {
    if @outcome() is some(outcome) { return outcome }
    if @is_crowned { @lower(club, edit rng) } else { @rise(club, edit rng) }
  }
}

test "the odds that are shown are the odds that are played" {
  club = clumsy_club()
  tower = three_of_six(club)
  var rng = random.new(1), tally = Map<Outcome, Int>()
  for _ in 0..4000 {
    var climb = Climb(club, tower, true, edit rng)
    tally.increment(climb.see_through(club, edit rng))
  }

  promised = wobble.odds(club, tower, true)
  expect 0.2 < promised < 0.8
  expect (F64(tally.get(:safely_down) else 0) / 4000.0 - promised).abs() < 0.025
  expect tally.has(:fell) and tally.has(:fell_after_crowning)
}

// The chance that everyone holds at each moment when the game throws for a slip. It follows a
// lucky attempt from start to finish, and allows for each face of each person's nerve die.
fn exact_chance(club: Club, tower: Lineup, is_raining: Bool) -> F64 {
  var rng = random.new(1), moments = List<List<Wobble>>()
  var climb = Climb(club, tower, is_raining, edit rng)
  while climb.outcome() is none {
    var next = copy climb
    dice = rng.stand_in()
    if climb.is_crowned { next.lower(club, edit rng) } else { next.rise(club, edit rng) }
    if next.slip is not none { continue }
    if rng.stand_in() != dice {
      moments.push(if climb.is_crowned { climb.states(club, true) } else { next.states(club) })
    }

    climb = next
  }

  var chance = 1.0
  for at, id in tower.people {
    chance *= wobble.nerve_die.sum(face => {
      var holds = 1.0 / F64(wobble.nerve_die.size)
      for states in moments.filter(moment => at < moment.size) {
        state = Wobble { ..states[at], nerves: face * club.people[id].temper.jitters }
        holds *= 1.0 - F64(wobble.slip_chance(state.total())) / 1_000_000.0
      }

      holds
    })
  }

  chance
}

test "the odds count every moment when someone could slip, and no other" {
  club = fixtures.big_game(1).club
  tower = planner.propose(club, Shape { width: each(2, 3, 4), height: each(5, 6, 7, 8) })
  is_raining = each(true, false)
  expect (wobble.odds(club, tower, is_raining) - exact_chance(club, tower, is_raining)).abs() < 1e-9
}

test "the odds on the blackboard don't count a fall before anyone has left the ground" {
  club = small_club()
  tower = three_of_six(club)
  expect wobble.odds(club, tower, true) == wobble.odds(club, tower, true, standing: 1)
}

test "a crowned tower isn't over until its last storey is down" {
  club = small_club()
  var rng = random.new(1)
  var climb = Climb(club, three_of_six(club), false, edit rng)
  for _ in 0..5 { climb.rise(club, edit rng) }
  for _ in 0..6 {
    expect climb.is_crowned and climb.outcome() is none
    climb.lower(club, edit rng)
  }

  expect climb.outcome() == :safely_down
}

test "the children can go up early, for a lower tower" {
  club = small_club()
  var rng = random.new(1)
  var climb = Climb(club, three_of_six(club), false, edit rng)
  expect climb.settle_for_less() fails Refusal { .. }
  climb.rise(club, edit rng)
  climb.settle_for_less()
  expect climb.see_through(club, edit rng) == :safely_down and climb.tower.shape.height == 5
}

test "one person can be steadied, if they're up" {
  club = small_club()
  var rng = random.new(1)
  var climb = Climb(club, three_of_six(club), false, edit rng)
  climb.nerves = [9, 9, 0]
  expect climb.steady(club.find("Lia")) fails Refusal { .. }
  expect climb.steady(club.find("Roc")) fails Refusal { .. }
  climb.steady(club.find("Pau"))
  expect climb.steady(club.find("Quim")) fails Refusal { .. }
  expect climb.states(club).map(state => state.nerves) == [0, 9, 0]
}
