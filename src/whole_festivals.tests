// An onlooker watches whole festivals, keeps score from what's printed, and checks the game's
// score, posters, album and trust against that.
import random { Rng }
import unicode
import ./climb { Outcome }
import ./club { Club, Id }
import ./fixtures { big_game }
import ./game { Game }
import ./page { Page }
import ./person { Debut, Person }
import ./playing { play }
import ./reading { between, prose }
import ./shape { Shape }

table full_points(width: Int, height: Int) -> Int {
  2 | 5 => 64
  3 | 5 => 40
  4 | 5 => 48
  2 | 6 => 160
  3 | 6 => 100
  4 | 6 => 120
  2 | 7 => 400
  3 | 7 => 250
  4 | 7 => 300
  2 | 8 => 960
  3 | 8 => 600
  4 | 8 => 720
  2 | 9 => 2400
  3 | 9 => 1500
  4 | 9 => 1800
  _ | _ => panic("there's no such tower")
}

expect shape.all().all(kind => kind.points() == full_points(kind.width, kind.height))

// What was seen of one attempt.
data Sighting {
  width: Int,
  height: Int,
  storeys: List<List<Id>>,  // those that went up, from the ground
  outcome: Outcome,
  last_page: Page,
}

fn Sighting.name(self) -> Text { "{@width} de {@height}" }

fn Sighting.points(self) -> Int {
  match @outcome {
    :safely_down => full_points(@width, @height)
    :fell_after_crowning => full_points(@width, @height) / 2
    :fell | :called_down => 0
  }
}

fn Sighting.has_fallen(self) -> Bool { @outcome is :fell | :fell_after_crowning }

fn Sighting.is_joint(self, upper: Id, lower: Id) -> Bool {
  for storey in 1..@storeys.size {
    column = @storeys[storey].find(upper) else continue
    under = @storeys[storey - 1].find(lower) else return false
    return fixtures.feet(@width, @height, storey, column).has(under)
  }

  false
}

// Starts a tower, unless that's refused, and calls it at random until it's over.
fn watch_attempt(edit game: Game, width: Int, planned: Int, edit rng: Rng) -> Sighting? {
  club = copy game.club
  var page = play(edit game, "build {width} {planned}")
  if reading.drawn_tower(page).is_empty() { return none }

  var storeys = List<List<Id>>(), height = planned, is_crowned = false
  loop {
    text = prose(page)
    drawn = reading.drawn_tower(page)
    if drawn.size > storeys.size {
      storeys = drawn.map(storey => storey.map(figure => club.find(figure.name)))
    }

    if text.contains("The children's turn") {
      dosos = club.find(between(text, "The children's turn. ", " and "))
      height = 3 + (storeys.find_where(storey => storey.has(dosos)) else panic("they're drawn"))
    }

    if text.contains("the aleta!") { is_crowned = true }
    ending: Outcome? = if text.contains("folds softly") {
      if is_crowned { :fell_after_crowning } else { :fell }
    } else if text.contains("straighten up") {
      :safely_down
    } else if text.contains("Avall!") {
      :called_down
    } else {
      none
    }

    if ending is some(outcome) {
      expect outcome != :safely_down or (is_crowned and storeys.size == height)
      return Sighting { width, height, storeys, outcome, last_page: page }
    }

    line = if is_crowned {
      "down"
    } else {
      ["up", "up", "up", "", "go", "go", "top", "down"][rng.below(8)]
    }

    page = play(edit game, line)
    if line == "down" and not is_crowned { expect prose(page).starts_with("\"Avall!\"") }
  }
}

// One person is blamed, hugged and accounted for, and they're drawn as wobbling.
fn check_fall(page: Page) {
  why = reading.account(page)
  text = prose(page)
  expect text.contains(" {why.name} can't hold it. The tower")
    or text.contains(" A wobble starts at {why.name}, and runs")
  expect text.contains(" {why.name} gets the first hug.")
  expect why.total > 20 and why.causes.sum(cause => cause.0) == why.total
  figure = reading.drawn_tower(page).join([]).first_where(each => each.name == why.name)
  expect figure is some(drawn)
    and (drawn.kilos * 10 - why.carries).abs() <= 5
    and (drawn.mark[..], why.looks[..]) == reading.look(why.total)
}

fn check_poster(page: Page, seen: Sighting, club: Club) {
  printed = reading.poster(page) else panic("it has a poster")
  expect printed.storeys
    == seen.storeys.map(ids => ids.map(id => unicode.upper(club.people[id].full_name())))
  expect printed.helpers
    == club.members().filter(id => not seen.storeys.join([]).has(id)).map(id => club.name(id))
}

// Joints gain trust, a fall costs nerves and onlookers, and nothing else about anyone is worse.
fn check_club(seen: Sighting, before: Club, after: Club) {
  gain = if seen.outcome == :safely_down { 2 } else { 1 }
  for one in before.members() {
    for other in before.members() {
      is_joint = seen.is_joint(one, other) or seen.is_joint(other, one)
      expect after.trust.between(one, other)
        == min(before.trust.between(one, other) + if is_joint { gain } else { 0 }, 100)
    }
  }

  for id in before.ids() {
    (was, now) = (before.people[id], after.people[id])
    if not seen.storeys.join([]).has(id) {
      expect now == was
      continue
    }

    // A storey goes on someone's journey the first time that they help to crown a tower from it.
    role = Shape { width: seen.width, height: seen.height }.role(
      seen.storeys.find_where(ids => ids.has(id)) else panic("they climbed")
    )
    is_debut = seen.outcome is :safely_down | :fell_after_crowning and not was.has_been(role)
    expect now.journey
      == if is_debut { was.journey + [Debut { role, year: before.year }] } else { was.journey }
    expect now.balance >= was.balance
    expect now == Person {
      ..was,
      balance: now.balance,
      journey: now.journey,
      last_placed: before.year,
      is_shaken: was.is_shaken or seen.has_fallen(),
    }
  }

  expect after.crowd == match seen.outcome {
    :safely_down => before.crowd + seen.height - 5
    :called_down => before.crowd
    :fell | :fell_after_crowning => before.crowd - before.crowd / 20
  }
}

// Watches a day of towers chosen at random. `wall` lists the posters that the album should have.
fn watch_festival(edit game: Game, edit wall: List<Text>, edit rng: Rng) -> List<Sighting> {
  year = game.club.year
  var day = List<Sighting>(), best = Map<Text, Int>()
  _ = play(edit game, "festival")
  while game.club.year == year {
    before = copy game.club
    seen = watch_attempt(edit game, rng.between(2, 4), rng.between(6, 9), edit rng) else continue
    text = prose(seen.last_page)
    is_success = seen.outcome == :safely_down

    had = best.get(seen.name()) else 0
    (for_success, for_crowning) = if had == 0 {
      ("for {seen.points()} points", "counts for half: {seen.points()} points")
    } else {
      ("for {seen.points() - had} more points: {seen.points()} in all", "no more points")
    }

    expect text.contains("is safely down, {for_success}") == is_success
    expect text.contains(for_crowning) == (seen.outcome == :fell_after_crowning)
    if seen.has_fallen() { check_fall(seen.last_page) }

    expect (reading.poster(seen.last_page) is not none) == is_success
    if is_success { check_poster(seen.last_page, seen, before) }
    entry = "{if seen.height >= 8 { "the" } else { "your" }} first {seen.name()}"
    is_first = is_success and not wall.has(entry)
    expect text.contains("NEVER BEFORE") == (is_first and seen.height >= 8)
    expect text.contains("THE FIRST UNDER") == (is_first and seen.height <= 7)
    if is_first { wall.push(entry) }
    expect play(edit game, "album").lines
        .filter(line => line.text.starts_with("  Year "))
        .map(line => between(line.text[7..].trim(), "  ", ","))
      == wall

    expect not day.any(earlier => earlier.name() == seen.name() and earlier.outcome == :safely_down)
      or not is_success
    best[seen.name()] = max(had, seen.points())
    day.push(seen)
    score = best.values().sum()
    if game.club.year == year {
      expect between(game.prompt(), ", ", " to ") == "{score}"
      check_club(seen, before, game.club)
    } else {
      check_tally(seen.last_page, day, score)
      expect game.seasons.last()?.ours == score
    }
  }

  day
}

// What the attempt at the end of a row of the tally is worth. The rival never tries a tower twice.
fn rival_points(row: Str) -> Int {
  theirs = (row.split_text("  ").last() else panic("a row has a last column")).trim()
  full = full_points(reading.number(theirs[..1]), reading.number(theirs[5..6]))
  if theirs.ends_with("safely down") {
    full
  } else if theirs.ends_with("then fell") {
    full / 2
  } else {
    0
  }
}

fn check_tally(page: Page, day: [Sighting], score: Int) {
  heading =
    page.lines.find_where(line => line.text.contains("The day's tally")) else panic("it's over")
  rows = page.lines[heading + 2..].map(line => line.text)
  for at, seen in day {
    expect rows[at].trim().cut_text("  ").0 == "{seen.name()}, {seen.outcome.word}"
  }

  totals = rows[max(day.size, 3)].words().list()
  expect totals[0] == "{score}"
  expect totals[2] == "{rows.first_items(3).sum(row => rival_points(row))}"
  expect prose(page).contains("The day is yours!") == (score > reading.number(totals[2]))
}

test "the score, the posters, the album and the trust all follow from what was seen" {
  set_time_limit(300s)
  var rng = random.new(1), seen = List<Sighting>()
  for seed in 0..14 {
    var game = big_game(seed), wall = List<Text>()
    for _ in 0..3 { seen.append(watch_festival(edit game, edit wall, edit rng)) }
  }

  for outcome in Outcome.all { expect seen.count(each => each.outcome == outcome) >= 5 }

  // Only `top` leads to a tower of five.
  expect seen.any(each => each.height == 5 and each.outcome == :safely_down)
}
