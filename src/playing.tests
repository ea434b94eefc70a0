// How every test plays the game. reading.tests makes sense of the pages that come back.
import ./game { Game }
import ./page { Page }

// Types each of some lines, which have semicolons between them, and returns the last one's answer.
pub fn play(edit game: Game, lines: Str) -> Page {
  var answer = Page {}
  for line in lines.split(';') { answer = game.respond(line) }
  answer
}

// Plays the lines, and returns that answer just as it's printed.
pub fn hear(edit game: Game, lines: Str) -> Text { play(edit game, lines).text() }
