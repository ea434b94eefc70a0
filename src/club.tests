import ./fixtures

test "names are found without accents or capitals, and by their start" {
  var rng = random.new(1)
  var club = found(edit rng)
  club.people.truncate(3)
  club.people[1].name = "Martí"
  club.people[2].name = "Martina"
  expect Int(club.find("LA")) == 0
    and Int(club.find("marti")) == 1
    and Int(club.find("martin")) == 2
  expect club.find("mar") fails Refusal {
    why: "That could be Martí and Martina. Type a little more.",
  }

  expect club.find("zz") fails Refusal { .. }
}

test "the name of someone who has gone is refused, until a newcomer has it" {
  var club = fixtures.small_club()
  mar = club.find("Mar")
  club.people[mar].standing = :gone
  club.people[club.find("Ona")].name = "Maria"
  club.people[club.find("Eva")].name = each("Eva", "Marta")
  expect club.find("mar") fails Refusal { why: "Mar isn't about any more. `club` lists everyone." }

  club.people.push(Person { ..club.people[mar], standing: each(Standing.neighbour, :student) })
  expect club.find("mar") == club.ids().last()
}

test "no two people share a name, even when the names run out" {
  var rng = random.new(2)
  var club = found(edit rng)
  for _ in 0..250 { _ = club.add_stranger(edit rng, 20, :member) }
  expect Set.of(club.people.map(each => names.key(each.name))).size == club.people.size
}

test "someone who leaves just before their wedding keeps their name" {
  var rng = random.new(2)
  var club = found(edit rng)
  (one, other) = (club.members()[12], club.members()[13])
  club.courting = each((one, other), (other, one))
  club.people[one].standing = :gone
  for _ in 0..250 { _ = club.add_stranger(edit rng, 20, :member) }
  expect club.people.count(each => each.name == club.name(one)) == 1
}
