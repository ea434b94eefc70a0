import ./club { Feud }
import ./fixtures { small_club, three_of_six }
import ./reading
import ./wobble

test "rehearsing and training both improve the odds" {
  var club = small_club(), out = Page {}
  for edit one in club.people { one.sinew = 80 }
  tower = three_of_six(club)
  before = wobble.odds(club, tower, false)
  if each(true, false) {
    rehearse(edit club, tower, edit out)
  } else {
    train(edit club, tower, edit out)
  }

  expect wobble.odds(club, tower, false) > before
}

test "an unsafe tower can't even be rehearsed" {
  var club = small_club(), out = Page {}
  club.people[club.find("Biel")].sinew = 35
  tower = three_of_six(club)
  expect rehearse(edit club, tower, edit out) fails Refusal { .. }
}

test "lunch ends a feud, whichever cousin is named first" {
  var club = small_club(), rng = random.new(1), out = Page {}
  (pau, pol) = (club.find("Pau"), club.find("Pol"))
  club.feuds.push(Feud { one: pau, other: pol, over: "a goat" })
  (one, other) = each((pau, pol), (pol, pau))
  lunch(edit club, one, other, edit rng, edit out)
  expect club.feuds.is_empty() and out.text().contains("goat")
  expect lunch(edit club, one, other, edit rng, edit out) fails Refusal { .. }
}

test "lunch makes a match between grown-ups, and they marry that winter" {
  var club = small_club(), rng = random.new(1), out = Page {}
  for edit one in club.people { one.age += 2 }
  (ona, pol, lia) = (club.find("Ona"), club.find("Pol"), club.find("Lia"))
  club.people[pol].family = "Roig"
  expect lunch(edit club, lia, pol, edit rng, edit out) fails Refusal { .. }
  lunch(edit club, ona, pol, edit rng, edit out)
  gossip.pass(edit club, edit rng, edit out)
  expect club.people[ona].spouse == pol and club.courting is none
}

test "under the net, a tower can be rehearsed before the pinya is big enough" {
  var club = Club { ..small_club(), crowd: 30 }, out = Page {}
  tower = three_of_six(club)
  rehearse(edit club, tower, edit out)
  expect club.trust.between(club.find("Pau"), club.find("Biel")) == 2
}

test "there's one match a year at most" {
  var club = small_club(), rng = random.new(1), out = Page {}
  for edit one in club.people {
    one.age += 2
    one.family = one.name
  }

  lunch(edit club, club.find("Ona"), club.find("Pol"), edit rng, edit out)
  expect lunch(edit club, club.find("Aina"), club.find("Nil"), edit rng, edit out) fails Refusal {
    ..,
  }
}

test "a feast adds as many to the pinya as it says" (seed: u8) {
  var club = small_club(), rng = random.new(seed), out = Page {}
  feast(edit club, edit rng, edit out)
  expect club.crowd > 75 and reading.prose(out).contains(" {club.crowd - 75} more people")
}
