// A chance that's been shown doesn't drop without cause, and a tower that's offered can be built.
import random
import ./fixtures { big_game }
import ./game { Game }
import ./page { Page }
import ./playing { hear, play, random_line, would_climb }
import ./reading { between, prose }

test "a rehearsed tower is no worse for warming up with another" {
  var game = Game(2)
  _ = play(edit game, "plan 2 7;rehearse;rehearse;rehearse;rehearse")
  expect between(hear(edit game, "festival"), "build 2 7", "%").ends_with(" 74")
  warmed_up = hear(edit game, "build 3 5;go;down")
  expect warmed_up.contains("Descarregat")
  expect reading.number(between(warmed_up, "build 2 7", "%").last_bytes(2)) >= 74
}

test "a recruit doesn't make the planned tower less likely" {
  var game = Game(2)
  expect hear(edit game, "plan 3 7").contains("safely down: 91%")
  expect reading.number(between(hear(edit game, "invite Andreu;plan"), "safely down: ", "%")) >= 91
}

// Each tower that a page gives a chance for, whether on the blackboard or in a list.
fn chances(page: Page) -> List<(Text, Int)> {
  text = prose(page).replace("under 1%", "0%")
  if text.contains("safely down: ") {
    chance = reading.number(between(text, "safely down: ", "%"))
    return [(between(text, "On the blackboard: ", ","), chance)]
  }

  page.lines.filter_map(line => {
    row = line.text.replace("under 1%", "0%")
    words = row.words().list()
    chance = reading.number(try (try words.last()).strip_suffix("%"))
    match words {
      ["build", width, height, ..] | [width, "de", height, ..] => ("{width} de {height}", chance)
      else => none
    }
  })
}

const any_plan = "plan 2..=4 7..=8"

// None of these costs the club anything.
const harmless: List<Text> = [
  any_plan,
  any_plan,
  any_plan,
  "plan",
  "towers",
  "rehearse",
  "rehearse",
  "train",
  "feast",
  "invite NEIGHBOUR",
]

// Nor does a festival that starts like this, unless it rains or a tower falls.
const warming_up: List<Text> = [
  "festival",
  "build 3 5",
  "go",
  "down",
  "build 2..=4 7..=8",
  "down",
  any_plan,
  "towers",
]

test "on a dry day, no tower's chance drops without a swap, a fall or a winter" {
  set_time_limit(300s)
  seed = each(0..8)
  var game = big_game(seed), rng = random.new(seed), promised = Map<Text, Int>()
  lines = List.filled_by(14, _ => random_line(game, harmless, edit rng))
    + warming_up.map(form => random_line(game, [form], edit rng))
  for line in lines {
    page = play(edit game, line)
    if prose(page).contains("in the rain") or prose(page).contains("folds softly") { break }
    for (name, chance) in chances(page) {
      expect chance >= (promised.get(name) else 0)
      promised[name] = chance
    }
  }

  expect promised.size >= 2
}

test "every tower that's listed can be started, and top is offered just when it can be called" {
  set_time_limit(300s)
  var game = Game(each(0..4)), rng = random.new(each(0..2))
  var page = play(edit game, "festival")
  while game.day is not none {
    if game.climb is none {
      for (name, _) in Set.of(chances(page) + chances(play(edit game, "towers"))) {
        expect would_climb(game, "build {name}")
      }

      page = play(edit game, "build 3 {rng.between(5, 7)}")
    } else {
      can_top = would_climb(game, "top")
      expect game.prompt().contains("top") == can_top
      for shown in [page, game.resumption()] { expect prose(shown).contains(" top: ") == can_top }
      page = play(edit game, "")
    }
  }
}
