import ./fixtures
import ./game { Game }
import ./lineup { Lineup }
import ./playing { hear, play, skip_to, skip_year }
import ./reading { prose }
import ./shape { Shape }

fn first_poster(club: Club, kind: Shape) -> Poster {
  tower = Lineup.of(kind, club.members().first_items(kind.headcount())) else panic("33 are enough")
  Poster(club, tower, true)
}

// Remei built six storeys, and on a good day seven.
test "whatever's in the album, only eight and nine storeys are ever the town's first" {
  var club = fixtures.big_game(1).club, album = List<Poster>()
  (one, other) = (each(shape.all()), each(shape.all()))
  for kind in if one == other { List.filled(1, one) } else { [one, other] } {
    album.push(first_poster(club, kind))
    club.year += 1
  }

  var wall = Page {}
  poster.show_album(album, edit wall)
  expect wall.lines[2..].map(line => line.text) == album.map(kept => {
    whose = if kept.shape.height >= 8 { "the" } else { "your" }
    top = club.people[club.members()[kept.shape.headcount() - 1]].full_name()
    "  Year  {kept.year}  {whose} first {kept.shape.name()}, crowned by {top}"
  })

  var ending = Page {}
  show_ending(club, album, [], edit ending)
  (best, year) = if other.points() > one.points() { (other, 2) } else { (one, 1) }
  first = if best.height >= 8 { "first" } else { "which you first" }
  expect prose(ending)
    .contains("Your finest tower was the {best.name()}, {first} brought down in year {year}.")
}

test "neither the album nor the ending takes the credit for six storeys, which Remei built" {
  var game = Game(2)
  line = "\n  Year  1  your first 3 de 6, crowned by Alba Riera\n"
  expect hear(edit game, "festival;build 3 6;go;down;album").ends_with(line)
  _ = play(edit game, "home")
  skip_to(edit game, 30)
  expect skip_year(edit game)
    .text()
    .contains("\n  • Your finest tower was the 3 de 6, which you first brought down in year 1.\n")
  expect hear(edit game, "album").ends_with(line)
}
