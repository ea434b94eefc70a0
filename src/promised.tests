// Compares what `who` and `pair` promise with what the winters bring.
import ./game { Game }
import ./page { Page }
import ./reading { prose }

// The answer to the last of some lines.
fn Game.hear(edit self, lines: Str) -> Page {
  var answer = Page {}
  for line in lines.split(';') { answer = @respond(line) }
  answer
}

// What the page of `who` says that someone carries, as (year, kilos).
fn carried(page: Page) -> List<(Int, Int)> {
  reading.life_table(page).map(row => (row.year, row.carries))
}

test "who allows for training that fades" {
  var game = Game(1)
  expect carried(game.hear("train;train;train;train;who roc"))
    == [(1, 184), (3, 183), (6, 182), (11, 162), (16, 142), (21, 122)]
  expect carried(game.hear("festival;home;festival;home;who roc"))
    == [(3, 183), (5, 183), (8, 174), (13, 154), (18, 134), (23, 114)]
}

test "who allows for a little training, and for some that has begun to fade" {
  var once = Game(1), thrice = Game(1)
  expect carried(once.hear("train;who roc"))
    == [(1, 160), (3, 159), (6, 157), (11, 144), (16, 132), (21, 118)]
  expect carried(thrice.hear("train;train;festival;home;train;who roc"))
    == [(2, 175), (4, 175), (7, 170), (12, 150), (17, 131), (22, 115)]
}

test "pair allows for training that fades" {
  var game = Game(2)
  (upper, lower, year) = each(("Laia", "Esteve", 18), ("Montse", "Pau", 22))
  expect prose(game.hear("train;train;train;pair {upper} {lower}"))
    .ends_with("At this rate {upper} will be too heavy for it in year {year}.")
}
