// The points that are offered and announced come to the day's tally, even for a tower that has
// earned its half already.
import random
import ./game { Game }
import ./page { Page }
import ./playing { hear, play, would_climb }
import ./reading { between, listed_points, prose }
import ./shape { Shape }

test "a tower that's crowned and falls twice is only promised its half once" {
  var game = Game(25)
  first = hear(edit game, "festival;build 2 7;go;down")
  expect first.contains("It was crowned, so it counts for half: 200 points.\n")
  expect first.contains("  build 4 7     300     67%\n  build 2 7     200     29%\n")
  expect hear(edit game, "build 2 7").ends_with("  up: 30% to finish the 2 de 7, for 200 more\n")
  second = hear(edit game, "go;down")
  expect second.contains("\nIt was crowned, but you have that half already: no more points.\n")
  expect game.prompt().starts_with("[Round 3, 200 to ")
}

test "a tower that has its half earns the rest when it's down, and is still chalked up in full" {
  var game = Game(33)
  _ = play(edit game, "festival;build 2 7;go;down")
  expect between(hear(edit game, "towers"), "2 de 7", "\n").words().first() == "400"
  expect hear(edit game, "plan 2 7").contains("2 de 7, for 400 points")
  expect game.resumption().text().ends_with("  build 2 7     200     46%\n")
  expect hear(edit game, "build 2 7;go;down")
    .contains("\nDescarregat! The 2 de 7 is safely down, for 200 more points: 400 in all.\n")
  expect game.prompt().starts_with("[Round 3, 400 to ")
}

// How the `up:` or `top:` line for a tower ends, if there is one.
fn offer(page: Page, tower: Shape) -> Text? {
  line = try page.lines.first_where(each => each.text.contains(" {tower.name()}, for "))
  Text(try line.text.cut_text(", for ").1)
}

// The points that the player is told an attempt has added.
fn points_told(page: Page) -> Int {
  text = prose(page)
  for words in ["is safely down, for ", "counts for half: "] {
    if text.contains(words) { return reading.number(between(text, words, " ")) }
  }

  0
}

// Tries for one tower all day, by `up` or by `top`. Returns how each attempt ended that was made
// after the tower had earned something.
fn try_all_day(edit game: Game, goal: Shape, edit rng: random.Rng) -> List<Text> {
  var page = play(edit game, "festival"), told = 0, repeats = List<Text>()
  while game.day is some(day) and not day.has_completed(goal) {
    listed = listed_points(page, goal)
    taller = "build {goal.width} {goal.height + 1}"
    is_by_top = rng.chance(0.5) and would_climb(game, taller)
    page = play(edit game, if is_by_top { taller } else { "build {goal.name()}" })
    var offers = List<Text>()
    while game.climb is some(attempt) {
      if offer(page, goal) is some(points) { offers.push(points) }
      is_time_to_top = is_by_top and attempt.standing == goal.trunk()
      page = play(edit game, if is_time_to_top { "top" } else { "" })
    }

    added = points_told(page)
    is_success = prose(page).contains("Descarregat")
    if is_success {
      expect listed == added
      expect Set.of(offers) == Set.of([if told > 0 { "{added} more" } else { "{added}" }])
    }

    if told > 0 {
      if is_success {
        repeats.push(if is_by_top { "down by top" } else { "down by up" })
      }

      if prose(page).contains("It was crowned") { repeats.push("crowned again") }
    }

    told += added
    if game.day is not none { expect between(game.prompt(), ", ", " to ") == "{told}" }
  }

  if game.day is not none { page = play(edit game, "home") }
  expect page.lines.any(line => line.text.starts_with("  {told} points "))
  repeats
}

test "the points that are announced come to the tally, and a success adds what was offered" {
  set_time_limit(300s)
  var rng = random.new(1), repeats = List<Text>()
  for seed in 0..60 {
    var game = Game(seed)

    // Now a tower of six falls about as often as not.
    for edit one in game.club.people { one.balance = one.balance / 2 }
    repeats.append(try_all_day(edit game, Shape { width: 2, height: 6 }, edit rng))
  }

  expect Set.of(repeats) == Set.of(["down by up", "down by top", "crowned again"])
}
