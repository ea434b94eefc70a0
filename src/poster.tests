import random
import ./game { Game }
import ./playing { hear }

test "a poster names every member, boasts truly, and keeps its frame" (
  wanted: Shape,
  seed: u8,
  is_first: Bool,
) {
  var rng = random.new(seed)
  var founded = club.found(edit rng)
  for _ in 0..10 { _ = founded.add_stranger(edit rng, 20, :member) }
  tower =
    Lineup.of(wanted, founded.members().first_items(wanted.headcount())) else panic("33 are enough")

  var out = Page {}
  Poster(founded, tower, is_first).show(edit out)
  text = out.text()
  for id in founded.members() {
    one = founded.people[id]
    expect text.contains(
      if tower.people.has(id) { unicode.upper(one.full_name()) } else { one.name }
    )
  }

  // The town has seen seven storeys, says Remei.
  expect text.contains("NEVER BEFORE SEEN IN THIS TOWN!") == (is_first and wanted.height >= 8)
  expect text.contains("THE FIRST UNDER YOUR WHISTLE!") == (is_first and wanted.height <= 7)
  expect out.lines[1..].all(line => unicode.display_width(line.text) == page.width)
}

test "a success gets a poster, and the first of its kind is kept" {
  var game = Game(1)
  for line in ["festival", "build 3 5", "go"] {
    expect not hear(edit game, line).contains("PRESENT THE STUPENDOUS")
  }

  expect hear(edit game, "down").contains("THE FIRST UNDER")
  first = hear(edit game, "poster 3 5")
  for line in ["home", "festival", "build 3 5", "go"] {
    expect not hear(edit game, line).contains("THE FIRST UNDER")
  }

  again = hear(edit game, "down")
  expect again.contains("PRESENT THE STUPENDOUS") and not again.contains("THE FIRST UNDER")
  expect hear(edit game, "poster 3 5") == first
    and hear(edit game, "album").contains("your first 3 de 5")
}
