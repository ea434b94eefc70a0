import random
import ./fixtures { small_club, three_of_six }
import ./reading { between, prose }

// The worst nerves and the way down add up to just 20 for these people, so they can't slip.
fn solid_club() -> Club {
  var club = small_club()
  three_of_six(club).build_trust(edit club, 6, 100)
  for edit one in club.people {
    one.temper = :calm
    one.sinew = 150
  }

  club
}

test "a fall is put down to the one person who could have slipped, wherever they stand" {
  var club = solid_club(), rng = random.new(1)
  tower = three_of_six(club)
  jumpy = club.find(each("Roc", "Pol", "Ona", "Clara", "Lia"))
  club.people[jumpy].temper = :jumpy
  var attempt = Climb(club, tower, false, edit rng)
  while attempt.slip is none {
    if attempt.outcome() is not none { attempt = Climb(club, tower, false, edit rng) }
    if attempt.is_crowned { attempt.lower(club, edit rng) } else { attempt.rise(club, edit rng) }
  }

  var out = Page {}
  show_fall(club, attempt, attempt.slip else panic("it fell"), edit out)
  name = club.name(jumpy)
  expect reading.account(out).name == name
  expect prose(out).contains(
    if club.people[jumpy].age < 16 { "A wobble starts at {name}," } else { "{name} can't hold it." }
  )
}

test "on the way down, the one who's said to be trembling is the one who is" {
  var club = solid_club(), rng = random.new(1), out = Page {}
  tower = three_of_six(club)
  club.people[club.find("Pol")].sinew = 40
  var attempt = Climb(club, tower, false, edit rng)
  for _ in 0..5 { attempt.rise(club, edit rng) }
  attempt.lower(club, edit rng)
  announce_descent(club, attempt, edit out)
  expect prose(out) == "Lia slides down. Pol is trembling, but holds."
}

// How many times in a hundred the tower comes safely down from here, if it's never called off.
fn percent_safely_down(club: Club, start: Climb, edit rng: random.Rng) -> Int {
  tries = 2000
  var successes = 0
  for _ in 0..tries {
    var attempt = copy start
    while attempt.outcome() is none {
      if attempt.is_crowned { attempt.lower(club, edit rng) } else { attempt.rise(club, edit rng) }
    }

    if attempt.outcome() == :safely_down { successes += 1 }
  }

  100 * successes / tries
}

test "the odds for going up and for topping out are those that are played, nerves and all" {
  set_time_limit(120s)
  var club = small_club(), rng = random.new(1), out = Page {}
  for edit one in club.people {
    one.balance = 0
    one.temper = :jumpy
  }

  // This waits for a start with two people in a bad way, so that ordinary odds would be far out.
  var attempt = Climb(club, three_of_six(club), true, edit rng)
  while attempt.standing < 2
      or attempt.slip is not none
      or attempt.states(club).count(state => state.nerves == 32) < 2 {
    attempt = Climb(club, three_of_six(club), true, edit rng)
    attempt.rise(club, edit rng)
  }

  show(club, Day { is_raining: true }, attempt, edit out)
  up = reading.number(between(prose(out), "up: ", "%"))
  top = reading.number(between(prose(out), "top: ", "%"))
  expect top > up + 10
  expect (percent_safely_down(club, attempt, edit rng) - up).abs() <= 3
  attempt.settle_for_less()
  expect (percent_safely_down(club, attempt, edit rng) - top).abs() <= 3
}
