import ./fixtures { small_club }

test "their broadest baker can be found a flat, and it's remembered" {
  var club = small_club(), rng = random.new(1), out = Page {}, rival = Rival {}
  fill_ranks(edit club, edit rng)
  baker = club.with_standing(:rival)[0]
  expect club.people[baker].trade == "baker" and club.people[baker].weight() > 920
  rival.poach(edit club, baker, edit out)
  expect club.members().has(baker) and rival.grudge == 2
  expect rival.poach(edit club, baker, edit out) fails Refusal { .. }

  revenges = List.filled_by(50, _ => rival.plot(edit rng)).count(plot => plot is not none)
  expect revenges == 2
}

test "there's no revenge after peace is made" {
  var rng = random.new(each(0..10)), out = Page {}, rival = Rival { grudge: 2 }
  rival.make_peace(edit out)
  expect rival.plot(edit rng) is none
}

test "they can't steal anyone who has a partner to stay for" {
  var club = small_club(), out = Page {}
  pairs.form(edit club, club.find("Pau"), club.find("Ona"), edit out)
  club.people[club.find("Quim")].spouse = club.find("Jordi")
  _ = steal(edit club)
  expect club.names(club.with_standing(:rival)) == "Roc"
}

test "they always have a tower to try, however their form goes" {
  var rival = Rival {}, rng = random.new(1)
  rival.change_form(each(-1000, 1000))
  expect rival.perform(each(1, 2, 3), false, edit rng).shape.height >= 6
}

test "they can't steal Laia, however strong and unattached she is" {
  var club = small_club()
  club.people[club.star()].sinew = 200
  _ = steal(edit club)
  expect club.with_standing(:rival) == [club.find("Quim")]
}

test "each revenge does its own damage, and no other" {
  revenge = each(Revenge.all)
  var club = small_club(), sundays: Size = 4, rng = random.new(1), out = Page {}
  take_revenge(revenge, edit club, edit sundays, edit rng, edit out)
  expect club.members().size == if revenge == :theft { 14 } else { 15 }
  expect club.feuds.size == if revenge == :whispers { 1 } else { 0 }
  expect club.crowd == if revenge == :paella { 66 } else { 75 }
  expect sundays == if revenge == :hall { 3 } else { 4 }
}
