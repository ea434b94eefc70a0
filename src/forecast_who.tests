// The weights and strengths that `who` forecasts, held against what the winters bring.
import random
import ./club { Id }
import ./fixtures { trained_game }
import ./game { Game }
import ./page { Page }
import ./playing { play, skip_to, skip_year_with_nobody_restless }
import ./reading { LifeRow }

// What the page of `who` says that someone carries, as (year, kilos).
fn carried(page: Page) -> List<(Int, Int)> {
  reading.life_table(page).map(row => (row.year, row.carries))
}

test "who allows for training that fades" {
  var game = Game(1)
  expect carried(play(edit game, "train;train;train;train;who roc"))
    == [(1, 184), (3, 183), (6, 182), (11, 162), (16, 142), (21, 122)]
  skip_to(edit game, 3)
  expect carried(play(edit game, "who roc"))
    == [(3, 183), (5, 183), (8, 174), (13, 154), (18, 134), (23, 114)]
}

test "who allows for a little training, and for some that has begun to fade" {
  var once = Game(1), thrice = Game(1)
  expect carried(play(edit once, "train;who roc"))
    == [(1, 160), (3, 159), (6, 157), (11, 144), (16, 132), (21, 118)]
  _ = play(edit thrice, "train;train")
  skip_to(edit thrice, 2)
  expect carried(play(edit thrice, "train;who roc"))
    == [(2, 175), (4, 175), (7, 170), (12, 150), (17, 131), (22, 115)]
}

// A row that `who` gave, and the growth spurts that its person had had by then.
data Promise { id: Id, spurts: Int, row: LifeRow }

test "barring a growth spurt, each row of anyone's page is what's found in its year" {
  set_time_limit(300s)
  seed = each(0..2)
  var rng = random.new(seed), promises = List<Promise>(), kept = 0
  var game = trained_game(seed, edit rng)
  while not game.is_over() {
    for id in game.club.ids().filter(each => game.club.people[each].standing != :gone) {
      spurts = game.club.people[id].spurts
      rows = reading.life_table(play(edit game, "who {game.club.name(id)}"))
      for due in promises.filter(each => each.id == id and each.row.year == game.club.year) {
        if due.spurts != spurts { continue }
        expect due.row == rows[0]
        kept += 1
      }

      for row in rows[1..] { promises.push(Promise { id, spurts, row }) }
    }

    _ = skip_year_with_nobody_restless(edit game)
    promises.retain(each => each.row.year >= game.club.year)
  }

  expect kept >= 1000
}
