import ./fixtures
import ./planner
import ./safety
import ./shape { Shape }

test "however it's neglected, the club can build a tower in each of its thirty years" (seed: u16) {
  var rng = random.new(seed), out = Page {}
  var neglected = club.found(edit rng)
  for _ in 1..club.last_year {
    pass(edit neglected, edit rng, edit out)
    safety.check(neglected, planner.propose(neglected, Shape { width: 3, height: 5 }))
  }

  expect neglected.people[neglected.star()].standing == :member
}

test "nobody drifts away without a year's warning" {
  var rng = random.new(each(0..10)), drifters = 0
  var now = club.found(edit rng)
  for _ in 0..8 {
    before = copy now
    var out = Page {}
    pass(edit now, edit rng, edit out)
    for id in before.members() {
      if now.people[id].standing == :gone and now.people[id].age <= 52 {
        expect is_restless(before, id)
        drifters += 1
      }
    }
  }

  expect drifters > 0
}

test "the pinya thins out each winter, but never below 45" {
  (before, after) = each((160, 150), (48, 45), (45, 45))
  var club = Club { ..fixtures.small_club(), crowd: before }, rng = random.new(1), out = Page {}
  pass(edit club, edit rng, edit out)
  expect club.crowd == after
}
