import ./fixtures
import ./page { Refusal }
import ./planner
import ./safety
import ./shape { Shape }

test "however it's neglected, the club can build a tower in each of its thirty years" (seed: u16) {
  var rng = random.new(seed), out = Page {}
  var neglected = club.found(edit rng)
  for _ in 1..club.last_year {
    pass(edit neglected, edit rng, edit out)
    safety.check(neglected, planner.propose(neglected, Shape { width: 3, height: 5 }))
  }

  expect neglected.people[neglected.star()].standing == :member
}

test "nobody drifts away without a year's warning" {
  var rng = random.new(each(0..10)), drifters = 0
  var now = club.found(edit rng)
  for _ in 0..8 {
    before = copy now
    var out = Page {}
    pass(edit now, edit rng, edit out)
    for id in before.members() {
      if now.people[id].standing == :gone and now.people[id].age <= 52 {
        expect is_restless(before, id)
        drifters += 1
      }
    }
  }

  expect drifters > 0
}

test "the pinya thins out each winter, but never below 45" {
  (before, after) = each((160, 150), (48, 45), (45, 45))
  var club = Club { ..fixtures.small_club(), crowd: before }, rng = random.new(1), out = Page {}
  pass(edit club, edit rng, edit out)
  expect club.crowd == after
}

test "in what's foreseen, training fades, and so a pair is outgrown sooner" {
  var club = fixtures.small_club(), out = Page {}
  (upper, lower) = (club.find("Ona"), club.find("Pau"))
  club.people[lower].sinew = 25
  club.people[lower].fitness = 10
  pairs.form(edit club, upper, lower, edit out)
  expect pairs.fits(club, upper, lower, 2) and not pairs.fits(club, upper, lower, 3)

  then = foresee(club, 11)
  expect then.people[lower].fitness == 0 and then.trust.between(upper, lower) == 36
}

test "a match that has been made is foreseen, once" {
  var club = fixtures.small_club()
  (one, other) = (club.find("Ona"), club.find("Pau"))
  club.courting = (one, other)
  (year, trust) = each((1, 0), (2, 25), (9, 25))
  expect foresee(club, year).trust.between(one, other) == trust
}

test "what's foreseen is what the winters bring, to all who meet no surprise" (seed: u16) {
  var rng = random.new(seed), out = Page {}
  var now = club.found(edit rng)
  founders = now.members()
  for id in founders {
    now.people[id].fitness = rng.below(31)
    pairs.form(edit now, id, founders[rng.below(founders.size)], edit out) catch Refusal(_) {}
  }

  now.courting = (founders[12], founders[13])
  start = copy now
  var unsurprised = copy founders
  for year in 2..=club.last_year {
    for edit one in now.people { one.last_placed = now.year }
    pass(edit now, edit rng, edit out)
    then = foresee(start, year)
    unsurprised.retain(id => {
      one = now.people[id]
      is_newly_wed = one.spouse is not none and id != founders[12] and id != founders[13]
      one.standing == :member and one.spurts == 0 and not is_newly_wed
    })

    for id in unsurprised {
      expect then.people[id].weight() == now.people[id].weight()
      expect then.people[id].strength() == now.people[id].strength()
      for other in unsurprised {
        expect then.trust.between(id, other) == now.trust.between(id, other)
      }
    }
  }
}
