// The player calls people by their first names, so a name has to mean one person. command.tests
// tries that in every command, and thirty_winters.tests on everyone who joins.
import random
import ./club
import ./fixtures
import ./names
import ./page { Refusal }
import ./person { Person, Standing }
import ./playing { game_in_year, hear, play }
import ./reading { prose }

test "names are found without accents or capitals, and by their start" {
  var rng = random.new(1)
  var ours = club.found(edit rng)
  ours.people.truncate(3)
  ours.people[1].name = "Martí"
  ours.people[2].name = "Martina"
  expect Int(ours.find("LA")) == 0
    and Int(ours.find("marti")) == 1
    and Int(ours.find("martin")) == 2
  expect ours.find("mar") fails Refusal {
    why: "That could be Martí and Martina. Type a little more.",
  }

  expect ours.find("zz") fails Refusal { .. }
}

test "the name of someone who has gone is refused, until a newcomer has it" {
  var ours = fixtures.small_club()
  mar = ours.find("Mar")
  ours.people[mar].standing = :gone
  ours.people[ours.find("Ona")].name = "Maria"
  ours.people[ours.find("Eva")].name = each("Eva", "Marta")
  expect ours.find("mar") fails Refusal { why: "Mar isn't about any more. `club` lists everyone." }

  ours.people.push(Person { ..ours.people[mar], standing: each(Standing.neighbour, :student) })
  expect ours.find("mar") == ours.ids().last()
}

test "no two people share a name, even when the names run out" {
  var rng = random.new(2)
  var ours = club.found(edit rng)
  for _ in 0..250 { _ = ours.add_stranger(edit rng, 20, :member) }
  expect Set.of(ours.people.map(each => names.key(each.name))).size == ours.people.size
}

test "someone who leaves just before their wedding keeps their name" {
  var rng = random.new(2)
  var ours = club.found(edit rng)
  (one, other) = (ours.members()[12], ours.members()[13])
  ours.courting = each((one, other), (other, one))
  ours.people[one].standing = :gone
  for _ in 0..250 { _ = ours.add_stranger(edit rng, 20, :member) }
  expect ours.people.count(each => each.name == ours.name(one)) == 1
}

test "once Martí has left, his name doesn't mean Martina" {
  var game = game_in_year(18, 4)
  for line in ["pair marti laia", "who MARTÍ"] {
    expect hear(edit game, line) == "Martí isn't about any more. `club` lists everyone.\n"
  }

  expect game.prompt().starts_with("[Year 4, 4 Sundays free")
  expect hear(edit game, "pair martin laia").starts_with("Laia will stand on Martina's shoulders")
}

test "a newcomer doesn't take the name of a member's wife" {
  var game = game_in_year(58, 6)

  // She has left for the pinya.
  expect prose(play(edit game, "who Pol")).contains("Married to Teresa.")
  expect not prose(play(edit game, "club")).contains("Teresa")
}
