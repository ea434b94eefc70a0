import ./fixtures { small_club }

test "the pair who trust each other most are the ones who marry" {
  var club = small_club(), rng = random.new(1), out = Page {}
  for edit one in club.people { one.age += 2 }
  (ona, pol) = (club.find("Ona"), club.find("Pol"))
  wedding(edit club, edit rng, edit out)
  expect out.lines.is_empty()  // They're all Puigs.

  club.people[ona].family = "Roig"
  club.trust.build(ona, pol, 30)
  wedding(edit club, edit rng, edit out)
  expect club.people[ona].spouse == pol and club.people[pol].spouse == ona
  expect club.trust.between(ona, pol) == 55 and club.crowd == 80
}

test "a baby joins at six, already trusting both parents" {
  var club = small_club(), rng = random.new(1), out = Page {}
  (ona, pol) = (club.find("Ona"), club.find("Pol"))
  club.people[ona].spouse = pol
  club.people[pol].spouse = ona
  for _ in 0..100 { births(edit club, edit rng, edit out) }
  [baby, _] = club.with_standing(:baby) else panic("a couple has two children")
  club.people[baby].age = each(5, 6)
  children_join(edit club, edit out)
  expect club.members().has(baby) == (club.people[baby].age == 6)
  expect club.trust.between(baby, ona) == 40 and club.trust.between(baby, pol) == 40
}

test "children don't feud, and two people have one feud at a time" {
  var club = small_club(), rng = random.new(1)
  while start_feud(edit club, edit rng) is some(feud) {
    expect describe(club, feud).starts_with("The cousins ")
  }

  expect club.feuds.size == 10 * 9 / 2
}
