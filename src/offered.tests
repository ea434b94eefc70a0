// What the pages offer the player, held against what the game does next.
import random
import ./fixtures { big_game }
import ./game { Game }
import ./page { Page }
import ./playing { play, random_line }
import ./reading { between, prose }
import ./shape { Shape }

// Each tower that a page gives a chance for, whether on the blackboard or in a list.
fn chances(page: Page) -> List<(Text, Int)> {
  text = prose(page).replace("under 1%", "0%")
  if text.contains("safely down: ") {
    chance = reading.number(between(text, "safely down: ", "%"))
    return [(between(text, "On the blackboard: ", ","), chance)]
  }

  page.lines.filter_map(line => {
    row = line.text.replace("under 1%", "0%")
    words = row.words().list()
    chance = reading.number(try (try words.last()).strip_suffix("%"))
    match words {
      ["build", width, height, ..] | [width, "de", height, ..] => ("{width} de {height}", chance)
      else => none
    }
  })
}

const any_plan = "plan 2..=4 7..=8"

// None of these costs the club anything.
const harmless: List<Text> = [
  any_plan,
  any_plan,
  any_plan,
  "plan",
  "towers",
  "rehearse",
  "rehearse",
  "train",
  "feast",
  "invite NEIGHBOUR",
]

// Nor does a festival that starts like this, unless it rains or a tower falls.
const warming_up: List<Text> = [
  "festival",
  "build 3 5",
  "go",
  "down",
  "build 2..=4 7..=8",
  "down",
  any_plan,
  "towers",
]

test "on a dry day, no tower's chance drops without a swap, a fall or a winter" {
  set_time_limit(300s)
  seed = each(0..8)
  var game = big_game(seed), rng = random.new(seed), promised = Map<Text, Int>()
  lines = List.filled_by(14, _ => random_line(game, harmless, edit rng))
    + warming_up.map(form => random_line(game, [form], edit rng))
  for line in lines {
    page = play(edit game, line)
    if prose(page).contains("in the rain") or prose(page).contains("folds softly") { break }
    for (name, chance) in chances(page) {
      expect chance >= (promised.get(name) else 0)
      promised[name] = chance
    }
  }

  expect promised.size >= 2
}

// Whether a line would send anyone up.
fn would_climb(game: Game, line: Str) -> Bool {
  var trial = copy game
  not reading.drawn_tower(play(edit trial, line)).is_empty()
}

test "every tower that's listed can be started, and top is offered just when it can be called" {
  set_time_limit(300s)
  var game = Game(each(0..4)), rng = random.new(each(0..2))
  var page = play(edit game, "festival")
  while game.day is not none {
    if game.climb is none {
      for (name, _) in Set.of(chances(page) + chances(play(edit game, "towers"))) {
        expect would_climb(game, "build {name}")
      }

      page = play(edit game, "build 3 {rng.between(5, 7)}")
    } else {
      can_top = would_climb(game, "top")
      expect game.prompt().contains("top") == can_top
      for shown in [page, game.resumption()] { expect prose(shown).contains(" top: ") == can_top }
      page = play(edit game, "")
    }
  }
}

// What `towers` says of a tower's chance.
fn outlook(towers: Page, name: Str) -> Text {
  between(towers.text(), name, "\n").words().list()[3..].join(" ")
}

test "towers puts an unsafe swap down to the player, until they replan" {
  var game = Game(1)
  _ = play(edit game, "swap marina jana;swap laia amadeu")
  expect outlook(play(edit game, "towers"), "3 de 6") == "your own lineup is unsafe"
  _ = play(edit game, "replan")
  expect outlook(play(edit game, "towers"), "3 de 6") == "99%"
}

test "towers blames an unsafe dream that's off the blackboard, but a small pinya comes first" {
  var game = Game(1)
  _ = play(edit game, "plan 3 8;swap pilar arnau")
  _ = play(edit game, "dream 2 6 1;cast amadeu 2;cast jana 1;cast marina 3;plan dream")
  towers = play(edit game, "plan 3 6;towers")
  expect outlook(towers, "2 de 6") == "your own lineup is unsafe"
  expect outlook(towers, "3 de 8") == "needs a bigger pinya"
}

// Why `build` wouldn't start a tower, in the words of `towers`.
fn obstacle(game: Game, tower: Shape, is_own: Bool) -> Text? {
  if would_climb(game, "build {tower.name()}") { return none }
  if game.day?.has_completed(tower) == true { return "done today" }
  if game.club.crowd < shape.crowd_needed(tower.height) { return "needs a bigger pinya" }
  if is_own { "your own lineup is unsafe" } else { "needs more or stronger people" }
}

const meddling: List<Text> = [
  "swap MEMBER MEMBER", "swap MEMBER MEMBER", "swap MEMBER MEMBER", "swap MEMBER MEMBER",
  "swap MEMBER MEMBER", "swap MEMBER MEMBER", "plan 3 6..=7", "plan 2 7", "plan 3 8", "replan",
  "cast MEMBER 8", "plan dream",
]

test "each row of towers has a chance if it can be built, and otherwise the true reason" {
  set_time_limit(300s)
  var seen = Set<Text>()
  for seed in 0..8 {
    var game = Game(seed), rng = random.new(seed), own = Set<Shape>()
    if seed % 2 == 0 { game.club.crowd = 210 }
    _ = play(edit game, "dream 4 7 2;festival;build 3 6;go;go;down")
    for _ in 0..60 {
      line = random_line(game, meddling, edit rng)
      if not prose(play(edit game, line)).contains("On the blackboard") { continue }
      if line.starts_with("swap") or line == "plan dream" { own.add(game.plans.current.shape) }
      if line == "replan" { _ = own.swap_remove(game.plans.current.shape) }
    }

    (towers, round) = (play(edit game, "towers"), game.resumption())
    for tower in shape.all() {
      if obstacle(game, tower, own.has(tower)) is some(reason) {
        expect outlook(towers, tower.name()) == reason
        expect listed_points(round, tower) is none
        seen.add(reason)
      } else {
        expect outlook(towers, tower.name()).ends_with("%")
      }
    }
  }

  expect seen.size == 4
}

// The points beside a tower in the round's list, if it's there.
fn listed_points(page: Page, tower: Shape) -> Int? {
  row = try page.lines.last_where(
    line => line.text.starts_with("  build {tower.width} {tower.height} ")
  )
  reading.number(try row.text.words().get(3))
}

// How the `up:` or `top:` line for a tower ends, if there is one.
fn offer(page: Page, tower: Shape) -> Text? {
  line = try page.lines.first_where(each => each.text.contains(" {tower.name()}, for "))
  Text(try line.text.cut_text(", for ").1)
}

// The points that the player is told an attempt has added.
fn points_told(page: Page) -> Int {
  text = prose(page)
  for words in ["is safely down, for ", "counts for half: "] {
    if text.contains(words) { return reading.number(between(text, words, " ")) }
  }

  0
}

// Tries for one tower all day, by `up` or by `top`. Returns how each attempt ended that was made
// after the tower had earned something.
fn try_all_day(edit game: Game, goal: Shape, edit rng: random.Rng) -> List<Text> {
  var page = play(edit game, "festival"), told = 0, repeats = List<Text>()
  while game.day is some(day) and not day.has_completed(goal) {
    listed = listed_points(page, goal)
    taller = "build {goal.width} {goal.height + 1}"
    is_by_top = rng.chance(0.5) and would_climb(game, taller)
    page = play(edit game, if is_by_top { taller } else { "build {goal.name()}" })
    var offers = List<Text>()
    while game.climb is some(attempt) {
      if offer(page, goal) is some(points) { offers.push(points) }
      is_time_to_top = is_by_top and attempt.standing == goal.trunk()
      page = play(edit game, if is_time_to_top { "top" } else { "" })
    }

    added = points_told(page)
    is_success = prose(page).contains("Descarregat")
    if is_success {
      expect listed == added
      expect Set.of(offers) == Set.of([if told > 0 { "{added} more" } else { "{added}" }])
    }

    if told > 0 {
      if is_success {
        repeats.push(if is_by_top { "down by top" } else { "down by up" })
      }

      if prose(page).contains("It was crowned") { repeats.push("crowned again") }
    }

    told += added
    if game.day is not none { expect between(game.prompt(), ", ", " to ") == "{told}" }
  }

  if game.day is not none { page = play(edit game, "home") }
  expect page.lines.any(line => line.text.starts_with("  {told} points "))
  repeats
}

test "the points that are announced come to the tally, and a success adds what was offered" {
  set_time_limit(300s)
  var rng = random.new(1), repeats = List<Text>()
  for seed in 0..60 {
    var game = Game(seed)

    // Now a tower of six falls about as often as not.
    for edit one in game.club.people { one.balance = one.balance / 2 }
    repeats.append(try_all_day(edit game, Shape { width: 2, height: 6 }, edit rng))
  }

  expect Set.of(repeats) == Set.of(["down by up", "down by top", "crowned again"])
}
