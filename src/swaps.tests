// A player swaps people and then does other things, and finds those lineups just as they left them.
import random
import ./game { Game }
import ./page { Page }
import ./playing { hear, play, random_line, skip_to }
import ./reading { between, prose }

type Storeys = List<List<Text>>

fn drawn_names(page: Page) -> Storeys {
  reading.drawn_tower(page).map(storey => storey.map(figure => figure.name))
}

// The tower that a page has on its blackboard, if it has one.
fn chalked(page: Page) -> Text? {
  text = prose(page)
  if text.contains("On the blackboard: ") {
    between(text, "On the blackboard: ", ",")
  } else {
    none
  }
}

const on_sundays: List<Text> = [
  "rehearse",
  "train",
  "feast",
  "pair MEMBER MEMBER",
  "lunch MEMBER MEMBER",
  "invite NEIGHBOUR",
  "flat RIVAL",
  "peace",
  "advice",
]

const in_the_square: List<Text> = [
  "build 3 6..=7", "build 3 6..=7", "build", "wait", "up", "up", "go", "go", "top", "down",
  "steady MEMBER",
]

const at_the_blackboard: List<Text> = [
  "swap MEMBER MEMBER", "swap MEMBER MEMBER", "plan 3 6..=7", "replan", "towers",
]

const in_a_dream: List<Text> = ["dream 3 6..=7 3", "cast MEMBER 8", "plan dream"]

// However it's asked for, a tower has the people that the player left in it.
fn check_swaps(game: Game, swapped: Map<Text, Storeys>) {
  if game.climb is not none { return }
  for line in ["plan"] + swapped.keys().map(tower => "plan {tower}") {
    var trial = copy game
    page = play(edit trial, line)
    storeys = swapped.get(chalked(page) else panic("it's on the blackboard")) else continue
    expect drawn_names(page) == storeys
  }
}

test "swaps stay until the winter, unless they're changed or rubbed out" {
  set_time_limit(300s)
  seed = each(0..18)
  is_dreamer = seed >= 12
  var game = Game(seed), rng = random.new(seed), swapped = Map<Text, Storeys>()
  for step in 0..80 {
    line = if step == 30 {
      "festival"
    } else if step < 8 {
      random_line(game, ["swap MEMBER MEMBER"], edit rng)
    } else if is_dreamer and rng.chance(0.3) {
      random_line(game, in_a_dream, edit rng)
    } else if rng.chance(0.4) {
      random_line(game, at_the_blackboard, edit rng)
    } else {
      random_line(game, if game.day is none { on_sundays } else { in_the_square }, edit rng)
    }

    page = play(edit game, line)
    if game.club.year > 1 { break }
    if chalked(page) is some(tower) {
      if line.starts_with("swap") or line == "plan dream" { swapped[tower] = drawn_names(page) }
      if line == "replan" { _ = swapped.swap_remove(tower) }
    }

    check_swaps(game, swapped)
    if line.starts_with("build") and not drawn_names(page).is_empty() {
      tower = game.climb?.tower else panic("it's standing")
      storeys = swapped.get(tower.shape.name()) else continue
      expect tower.people.map(id => game.club.name(id)) == storeys.join([])
    }
  }
}

test "a feast doesn't undo a swap, even a poor one" {
  var game = Game(1)
  proposed = hear(edit game, "plan 3 7")
  expect hear(edit game, "swap laia marina") != proposed
  swapped = game.plans.current
  _ = play(edit game, "feast;plan")
  expect game.plans.current == swapped
}

test "swaps are forgotten in the winter" {
  var game = Game(1), untouched = Game(1)
  baixos = game.plans.current.storey(0).map(id => game.club.name(id))
  _ = play(edit game, "swap {baixos[0]} {baixos[1]}")
  expect game.plans != untouched.plans
  skip_to(edit game, 2)
  skip_to(edit untouched, 2)
  expect game.plans == untouched.plans
}
