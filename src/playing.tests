// How every test plays the game. reading.tests makes sense of the pages that come back.
import random { Rng }
import unicode
import ./club
import ./game { Game }
import ./page { Page }
import ./reading { number }

// Types each of some lines, which have semicolons between them, and returns the last one's answer.
pub fn play(edit game: Game, lines: Str) -> Page {
  var answer = Page {}
  for line in lines.split(';') { answer = game.respond(line) }
  answer
}

// Plays the lines, and returns that answer just as it's printed.
pub fn hear(edit game: Game, lines: Str) -> Text { play(edit game, lines).text() }

// Plays one line, and checks the rules that must hold whatever it was.
pub fn play_and_check(edit game: Game, line: Str) -> Page {
  before = copy game
  out = play(edit game, line)
  expect out.lines.all(each => unicode.display_width(each.text) <= 80)
  for (one, other) in before.club.trust.strongest() {
    expect game.club.trust.between(one, other) >= before.club.trust.between(one, other)
  }

  // Only training or a growth spurt upsets the forecast of a body.
  years = game.club.year - before.club.year
  for at, was in before.club.people {
    now = game.club.people[at]
    if line == "train" or now.spurts > was.spurts { continue }
    expect now.weight() == was.weight_in(years) and now.strength() == was.strength_in(years)
  }

  if game.climb is some(attempt) {
    for at, state in attempt.states(game.club) {
      id = attempt.tower.people[at]
      expect game.club.people[id].standing == :member and state.load * 2 <= state.capacity * 3
      expect attempt.tower.role_of(id)?.suits(game.club.people[id].age) == true
    }
  }

  out
}

// Whether a line would send anyone up.
pub fn would_climb(game: Game, line: Str) -> Bool {
  var trial = copy game
  not reading.drawn_tower(play(edit trial, line)).is_empty()
}

// Goes straight home from this year's festival. Returns the day's tally, and then the winter's news
// or the ending.
pub fn skip_year(edit game: Game) -> Page { play(edit game, "festival;home") }

// The same, but nobody drifts away, so that people stay to be compared with what was said of them.
// Really giving them places would add to their trust.
pub fn skip_year_with_nobody_restless(edit game: Game) -> Page {
  for edit one in game.club.people { one.last_placed = game.club.year }
  skip_year(edit game)
}

pub fn skip_to(edit game: Game, year: Int) {
  for _ in game.club.year..year { _ = skip_year(edit game) }
}

// A new game that has been skipped to this year.
pub fn game_in_year(seed: Int, year: Int) -> Game {
  var game = Game(seed)
  skip_to(edit game, year)
  game
}

// Picks one of the forms, and fills in its blanks. MEMBER, NEIGHBOUR and RIVAL each stand for the
// name of someone like that, and ANYONE may even have gone. A range such as 5..=8 stands for a
// number.
pub fn random_line(game: Game, forms: [Text], edit rng: Rng) -> Text {
  club.pick(edit rng, forms).words().map(word => fill_in(game, word, edit rng)).join(" ")
}

fn fill_in(game: Game, word: Str, edit rng: Rng) -> Text {
  if word.cut_text("..=") is (low, some(high)) { return "{rng.between(number(low), number(high))}" }
  ids = match word {
    "MEMBER" => game.club.members()
    "NEIGHBOUR" => game.club.with_standing(:neighbour)
    "RIVAL" => game.club.with_standing(:rival)
    "ANYONE" => game.club.ids()
    else => return word
  }

  if rng.choice(ids) is some(id) { game.club.name(id) } else { "nobody" }
}
