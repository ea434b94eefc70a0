// What rain does to the odds and the wobbles, and waiting for it to stop.
import ./blackboard { percent }
import ./fixtures { festival_day }
import ./game { Game }
import ./playing { hear, play }
import ./reading { between }
import ./wobble

test "every page gives the odds for today's weather, and that's what the tower is built in" {
  is_raining = each(true, false)
  var game = festival_day(is_raining)
  plan = hear(edit game, "plan 3 7")
  odds = percent(wobble.odds(game.club, game.plans.current, is_raining))
  expect odds != percent(wobble.odds(game.club, game.plans.current, not is_raining))
  expect between(plan, "safely down: ", ".") == odds
  expect between(hear(edit game, "towers"), "3 de 7", "\n").ends_with(" {odds}")
  expect between(game.resumption().text(), "build 3 7", "\n").ends_with(" {odds}")

  _ = play(edit game, "build")
  baix = game.club.name(game.plans.current.people[0])
  expect hear(edit game, "why {baix}").contains("wet cobbles") == is_raining
}

test "in the rain, a baix has wet cobbles to stand on, and a segon wet shirts" {
  var game = Game(1)
  _ = play(edit game, "festival;build 3 6;up")
  expect hear(edit game, "why roc").contains("    3  wet cobbles to stand on\n")
  expect hear(edit game, "why arnau").contains("    4  wet shirts to stand on\n")
}

test "waiting costs a round, and is only for rain" {
  is_raining = each(true, false)
  var game = festival_day(is_raining)
  _ = play(edit game, "wait")
  expect game.prompt().starts_with(if is_raining { "[Round 2, 0 to" } else { "[Round 1, 0 to" })
}
