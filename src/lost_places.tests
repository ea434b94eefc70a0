// The game may improve the lineup on the blackboard, but has to say if someone restless is out.
import random { Rng }
import ./game { Game }
import ./page { Page, listed }
import ./playing { game_in_year, hear, play, random_line }
import ./reading { prose }

fn last_line(page: Page) -> Text { page.lines.last()?.text else panic("there's an answer") }

test "a feast that takes Salva's place says so, and he can be swapped back for good" {
  var game = game_in_year(47, 3)
  expect hear(edit game, "plan 3 6").contains("Salva")
  expect last_line(play(edit game, "feast")) == "Restless, and no longer in the 3 de 6: Salva."
  _ = play(edit game, "swap eva salva")
  expect not hear(edit game, "feast").contains("Restless")
  expect hear(edit game, "plan").contains("Salva")
}

test "two who lose their places are named in the order that loads had them" {
  var game = game_in_year(61, 3)
  expect last_line(play(edit game, "train"))
    == "Restless, and no longer in the 3 de 6: Tecla and Mariona."
}

// Who's on the blackboard, in the order that `loads` has them.
fn chalked_names(game: Game) -> List<Text> {
  var trial = Game { ..game, climb: none }
  reading.loads_table(play(edit trial, "loads")).reversed().map(row => row.name)
}

// Those whom an answer shows to have had a place, in a rehearsal, a pair or a climb.
fn given_a_place(line: Str, answer: Page, chalked: [Text]) -> List<Text> {
  match line.words().list() {
    ["rehearse"] if prose(answer).starts_with("You rehearse") => copy chalked
    ["pair", one, other] if prose(answer).contains("every Friday") => [one, other]
    ["build" | "up" | "go" | "top", ..] =>
      reading.drawn_tower(answer).flat_map(storey => storey.map(figure => figure.name))
    else => []
  }
}

const on_sundays: List<Text> = [
  "rehearse",
  "train",
  "feast",
  "pair MEMBER MEMBER",
  "lunch MEMBER MEMBER",
  "invite NEIGHBOUR",
  "flat RIVAL",
  "peace",
  "towers",
  "plan 2 6",
  "plan 3 7",
  "advice",
]

const in_the_square: List<Text> = [
  "build", "build 3 6..=7", "wait", "towers", "up", "go", "top", "down", "down", "plan 4 6",
]

fn next_line(game: Game, edit rng: Rng) -> Text {
  if game.day is none and game.sundays == 0 { return "festival" }
  random_line(game, if game.day is none { on_sundays } else { in_the_square }, edit rng)
}

// Plays a year in which half the club is restless. Returns the commands that named someone.
fn check_a_year(seed: Int) -> List<Text> {
  var game = Game(seed), rng = random.new(seed), restless = List<Text>(), naming = List<Text>()
  game.rival.grudge = 4
  for id in game.club.members()[1..] {
    edit one = game.club.people[id]
    if one.age >= 11 and rng.chance(0.5) {
      one.last_placed = -2
      restless.push(one.name)
    }
  }

  for _ in 0..60 {
    // This gives the planner a reason to move people, whatever the command.
    for edit one in game.club.people { one.balance = rng.between(20, 60) }
    line = next_line(game, edit rng)
    verb = line.cut(' ').0
    before = chalked_names(game)
    answer = play(edit game, line)
    if game.club.year > 1 { break }

    placed = given_a_place(line, answer, before)
    restless.retain(name => not placed.has(name))
    after = chalked_names(game)
    dropped = before.filter(name => restless.has(name) and not after.has(name))
    warning = answer.lines.find_where(each => each.text.contains("Restless"))

    // With these two, it's the player who asks for another lineup.
    if dropped.is_empty() or verb is "plan" | "build" {
      expect warning is none
    } else {
      expect warning.map(at => prose(Page { lines: copy answer.lines[at..] }))
        == "Restless, and no longer in the {game.plans.current.shape.name()}: {listed(dropped)}."
      naming.push(verb)
    }
  }

  naming
}

test "an answer ends by naming just those restless members whom it took off the blackboard" {
  set_time_limit(300s)
  var naming = Set<Text>()
  for seed in 0..40 { naming.extend(check_a_year(seed)) }
  verbs = "train feast pair invite flat peace towers festival wait down".words()
  expect verbs.filter(verb => not naming.has(verb)) == []
}
