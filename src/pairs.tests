import ./fixtures { small_club }

test "a pair's trust grows every winter, with the lighter on top" {
  var club = small_club(), out = Page {}
  (pau, ona) = (club.find("Pau"), club.find("Ona"))
  form(edit club, pau, ona, edit out)
  expect rider(club, pau) == ona
  expect form(edit club, ona, pau, edit out) fails Refusal { why: "They're a pair already." }
  for _ in 0..3 { pass(edit club, edit out) }
  expect club.trust.between(pau, ona) == 48
}

test "a new partner replaces the old one" {
  var club = small_club(), out = Page {}
  form(edit club, club.find("Pau"), club.find("Ona"), edit out)
  form(edit club, club.find("Pau"), club.find("Pol"), edit out)
  expect club.people[club.find("Ona")].practises_on is none
}

test "a child outgrows a partner in the year foretold, and their trust stays" {
  var club = small_club(), out = Page {}
  (eva, ona) = (club.find("Eva"), club.find("Ona"))
  form(edit club, eva, ona, edit out)
  expect out.text().replace("\n", " ").contains("too heavy for it in year 11.")
  while club.people[eva].practises_on is not none {
    club.year += 1
    for edit one in club.people { one.grow_older() }
    pass(edit club, edit out)
  }

  expect club.year == 11 and club.trust.between(eva, ona) == 100
}

test "a pair is parted when one of them leaves" {
  var club = small_club(), out = Page {}
  form(edit club, club.find("Pau"), club.find("Ona"), edit out)
  club.people[club.find(each("Pau", "Ona"))].standing = :student
  pass(edit club, edit out)
  expect club.people.all(one => one.practises_on is none)
}
