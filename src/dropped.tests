// The game may improve the lineup on the blackboard, but has to say if someone restless is out.
import ./fixtures { game_in_year }
import ./page { Page }

fn last_line(page: Page) -> Text { page.lines.last()?.text else panic("there's an answer") }

test "a feast that takes Salva's place says so, and he can be swapped back for good" {
  var game = game_in_year(47, 3)
  expect game.respond("plan 3 6").text().contains("Salva")
  expect last_line(game.respond("feast")) == "Restless, and no longer in the 3 de 6: Salva."
  _ = game.respond("swap eva salva")
  expect not game.respond("feast").text().contains("Restless")
  expect game.respond("plan").text().contains("Salva")
}

test "two who lose their places are named in the order that loads had them" {
  var game = game_in_year(61, 3)
  expect last_line(game.respond("train"))
    == "Restless, and no longer in the 3 de 6: Tecla and Mariona."
}
