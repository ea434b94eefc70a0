// The students and babies whom `future` lists for a year, held against who's there when it comes.
import ./club { Id }
import ./game { Game }
import ./person { Standing }
import ./playing { game_in_year, hear, play, skip_year_with_nobody_restless }
import ./reading { prose }

test "future leaves Pilar out until she's home from her studies" {
  var game = game_in_year(7, 2)
  for year in 2..=4 {
    expect not prose(play(edit game, "future {year}")).contains("Pilar")
  }

  expect hear(edit game, "future 3").contains("  quints     Nàdia:53 Greta:54\n")
  expect prose(play(edit game, "future 5")).contains(" Pilar:")
}

// Whether `future` listed a student or a baby for a year.
data Listing { id: Id, standing: Standing, year: Int, is_listed: Bool }

test "future lists a student or a baby for just the years in which they turn out to be here" {
  set_time_limit(300s)
  var checked = Set<(Standing, Bool)>()
  for seed in 0..6 {
    var game = Game(seed), listings = List<Listing>()
    while not game.is_over() {
      awaited = game.club.with_standing(:student) + game.club.with_standing(:baby)
      for year in game.club.year..=min(game.club.year + 7, 30) {
        future = prose(play(edit game, "future {year}"))
        for id in awaited {
          is_listed = future.contains(" {game.club.name(id)}:")
          listings.push(Listing { id, standing: game.club.people[id].standing, year, is_listed })
        }
      }

      for due in listings.filter(each => each.year == game.club.year) {
        has_come = game.club.people[due.id].standing != due.standing
        expect due.is_listed == has_come
        checked.add((due.standing, has_come))
      }

      _ = skip_year_with_nobody_restless(edit game)
    }
  }

  expect checked.size == 4
}
