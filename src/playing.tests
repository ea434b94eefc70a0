// How every test plays the game. reading.tests makes sense of the pages that come back.
import random { Rng }
import ./club
import ./game { Game }
import ./page { Page }
import ./reading { number }

// Types each of some lines, which have semicolons between them, and returns the last one's answer.
pub fn play(edit game: Game, lines: Str) -> Page {
  var answer = Page {}
  for line in lines.split(';') { answer = game.respond(line) }
  answer
}

// Plays the lines, and returns that answer just as it's printed.
pub fn hear(edit game: Game, lines: Str) -> Text { play(edit game, lines).text() }

// Whether a line would send anyone up.
pub fn would_climb(game: Game, line: Str) -> Bool {
  var trial = copy game
  not reading.drawn_tower(play(edit trial, line)).is_empty()
}

// Goes straight home from this year's festival. Returns the day's tally, and then the winter's news
// or the ending.
pub fn skip_year(edit game: Game) -> Page { play(edit game, "festival;home") }

// The same, but nobody drifts away, so that people stay to be compared with what was said of them.
// Really giving them places would add to their trust.
pub fn skip_year_with_nobody_restless(edit game: Game) -> Page {
  for edit one in game.club.people { one.last_placed = game.club.year }
  skip_year(edit game)
}

pub fn skip_to(edit game: Game, year: Int) {
  for _ in game.club.year..year { _ = skip_year(edit game) }
}

// A new game that has been skipped to this year.
pub fn game_in_year(seed: Int, year: Int) -> Game {
  var game = Game(seed)
  skip_to(edit game, year)
  game
}

// Picks one of the forms, and fills in its blanks. MEMBER, NEIGHBOUR and RIVAL each stand for the
// name of someone like that, and ANYONE may even have gone. A range such as 5..=8 stands for a
// number.
pub fn random_line(game: Game, forms: [Text], edit rng: Rng) -> Text {
  club.pick(edit rng, forms).words().map(word => fill_in(game, word, edit rng)).join(" ")
}

fn fill_in(game: Game, word: Str, edit rng: Rng) -> Text {
  if word.cut_text("..=") is (low, some(high)) { return "{rng.between(number(low), number(high))}" }
  ids = match word {
    "MEMBER" => game.club.members()
    "NEIGHBOUR" => game.club.with_standing(:neighbour)
    "RIVAL" => game.club.with_standing(:rival)
    "ANYONE" => game.club.ids()
    else => return word
  }

  if rng.choice(ids) is some(id) { game.club.name(id) } else { "nobody" }
}
