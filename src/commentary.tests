import random
import ./fixtures { small_club, three_of_six }
import ./reading

test "a fall is put down to the one person who could have slipped, wherever they stand" {
  var club = small_club(), rng = random.new(1)
  tower = three_of_six(club)
  tower.build_trust(edit club, 6, 100)
  for edit one in club.people {
    one.temper = :calm
    one.sinew = 150
  }

  // The worst nerves and the way down add up to just 20 for the calm, so the rest are solid.
  jumpy = club.find(each("Roc", "Pol", "Ona", "Clara", "Lia"))
  club.people[jumpy].temper = :jumpy
  var attempt = Climb(club, tower, false, edit rng)
  while attempt.slip is none {
    if attempt.outcome() is not none { attempt = Climb(club, tower, false, edit rng) }
    if attempt.is_crowned { attempt.lower(club, edit rng) } else { attempt.rise(club, edit rng) }
  }

  var out = Page {}
  show_fall(club, attempt, attempt.slip else panic("it fell"), edit out)
  name = club.name(jumpy)
  expect reading.account(out).name == name
  expect reading.prose(out).contains(
    if club.people[jumpy].age < 16 { "A wobble starts at {name}," } else { "{name} can't hold it." }
  )
}
