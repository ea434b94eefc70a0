// What the pages offer the player, held against what the game does next.
import random
import ./club
import ./fixtures { big_game }
import ./game { Game }
import ./page { Page }
import ./reading { between, prose }

// Each tower that a page gives a chance for, whether on the blackboard or in a list.
fn chances(page: Page) -> List<(Text, Int)> {
  text = prose(page).replace("under 1%", "0%")
  if text.contains("safely down: ") {
    chance = reading.number(between(text, "safely down: ", "%"))
    return [(between(text, "On the blackboard: ", ","), chance)]
  }

  page.lines.filter_map(line => {
    row = line.text.replace("under 1%", "0%")
    words = row.words().list()
    chance = reading.number(try (try words.last()).strip_suffix("%"))
    match words {
      ["build", width, height, ..] | [width, "de", height, ..] => ("{width} de {height}", chance)
      else => none
    }
  })
}

// None of these costs the club anything. @ stands for a neighbour, and # for a tower.
const harmless: List<Text> = [
  "plan #", "plan #", "plan #", "plan", "towers", "rehearse", "rehearse", "train", "feast",
  "invite @",
]

test "on a dry day, no tower's chance drops without a swap, a fall or a winter" {
  set_time_limit(300s)
  seed = each(0..8)
  var game = big_game(seed), rng = random.new(seed), promised = Map<Text, Int>()
  neighbours = game.club.with_standing(:neighbour).map(id => game.club.name(id))
  var lines = List.filled_by(14, _ => club.pick(edit rng, harmless))
  lines.append(["festival", "build 3 5", "go", "down", "build #", "down", "plan #", "towers"])
  for line in lines {
    tower = "{rng.between(2, 4)} {rng.between(7, 8)}"
    page = game.respond(line.replace("#", tower).replace("@", club.pick(edit rng, neighbours)))
    if prose(page).contains("in the rain") or prose(page).contains("folds softly") { break }
    for (name, chance) in chances(page) {
      expect chance >= (promised.get(name) else 0)
      promised[name] = chance
    }
  }

  expect promised.size >= 2
}

// Whether a line would send anyone up.
fn would_climb(game: Game, line: Str) -> Bool {
  var trial = copy game
  not reading.drawn_tower(trial.respond(line)).is_empty()
}

test "every tower that's listed can be started, and top is offered just when it can be called" {
  set_time_limit(300s)
  var game = Game(each(0..4)), rng = random.new(each(0..2))
  var page = game.respond("festival")
  while game.day is not none {
    if game.climb is none {
      for (name, _) in Set.of(chances(page) + chances(game.respond("towers"))) {
        expect would_climb(game, "build {name}")
      }

      page = game.respond("build 3 {rng.between(5, 7)}")
    } else {
      can_top = would_climb(game, "top")
      expect game.prompt().contains("top") == can_top
      for shown in [page, game.resumption()] { expect prose(shown).contains(" top: ") == can_top }
      page = game.respond("")
    }
  }
}
