import unicode
import ./playing { game_in_year, hear, play, random_line, skip_to, skip_year }

// Plays one line, and checks the rules that must hold whatever it was.
fn Game.play_and_check(edit self, line: Str) -> Page {
  before = copy self
  out = play(edit self, line)
  expect out.lines.all(each => unicode.display_width(each.text) <= 80)
  for (one, other) in before.club.trust.strongest() {
    expect @club.trust.between(one, other) >= before.club.trust.between(one, other)
  }

  // Only training or a growth spurt upsets the forecast of a body.
  years = @club.year - before.club.year
  for at, was in before.club.people {
    now = @club.people[at]
    if line == "train" or now.spurts > was.spurts { continue }
    expect now.weight() == was.weight_in(years) and now.strength() == was.strength_in(years)
  }

  if @climb is some(attempt) {
    for at, state in attempt.states(@club) {
      id = attempt.tower.people[at]
      expect @club.people[id].standing == :member and state.load * 2 <= state.capacity * 3
      expect attempt.tower.role_of(id)?.suits(@club.people[id].age) == true
    }
  }

  out
}

fn Game.follow_advice(edit self) {
  while @sundays > 0 {
    before = @sundays
    for line in advice.suggest(@club, @plans, @rival, @sundays).commands {
      _ = @play_and_check(line)
    }

    expect @sundays < before
  }
}

// Always tries the tower that's worth the most on average, and never calls one down.
fn Game.play_festival(edit self) {
  _ = @play_and_check("festival")
  while @day is some(day) {
    if @climb is some(attempt) {
      _ = @play_and_check(if attempt.is_crowned { "down" } else { "go" })
      continue
    }

    open = shape.all().filter(each => each.height >= 6 and not day.has_completed(each))
    towers = open.filter_map(each => @plans.safe_lineup_for(@club, each))
    best = towers.find_max_by(
      tower => wobble.odds(@club, tower, day.is_raining) * F64(tower.shape.points())
    )
    _ = @play_and_check(if best is some(at) { "build {towers[at].shape.name()}" } else { "home" })
  }
}

fn Game.first_year_of(self, height: Int) -> Int? {
  @album.first_where(each => each.shape.height == height)?.year
}

test "a club that takes advice reaches nine storeys, but not for many years" {
  set_time_limit(300s)
  var game = Game(4)
  while not game.is_over() {
    game.follow_advice()
    game.play_festival()
  }

  expect game.first_year_of(9) is some(year) and year >= 12
  expect game.club.people[game.club.star()].journey.size >= 5
}

test "a club that never schemes doesn't" {
  set_time_limit(300s)
  var game = Game(4)
  while not game.is_over() { game.play_festival() }
  expect game.first_year_of(7) is not none and game.first_year_of(9) is none
}

fn Game.is_same_as(self, other: Game) -> Bool {
  (@club, @plans, @rival, @sundays) == (other.club, other.plans, other.rival, other.sundays)
    and (@day, @climb, @album, @seasons) == (other.day, other.climb, other.album, other.seasons)
    and @dream == other.dream
    and @rng.stand_in() == other.rng.stand_in()
}

const anything: List<Text> = [
  "club",
  "who ANYONE",
  "future 9",
  "pairs",
  "town",
  "album",
  "poster 2..=4 5..=8",
  "advice",
  "help",
  "plan 2..=4 5..=8",
  "replan",
  "swap ANYONE ANYONE",
  "why ANYONE",
  "loads",
  "rehearse",
  "train",
  "feast",
  "pair ANYONE ANYONE",
  "lunch ANYONE ANYONE",
  "invite ANYONE",
  "flat ANYONE",
  "peace",
  "festival",
  "festival",
  "build 2..=4 5..=8",
  "build 2..=4 5..=8",
  "build",
  "wait",
  "home",
  "",
  "",
  "up",
  "go",
  "go",
  "top",
  "down",
  "steady ANYONE",
  "dream 2..=4 5..=8 4",
  "dream 2..=4 5..=8 12",
  "dream",
  "dream 3",
  "dream 9",
  "cast ANYONE 3",
  "cast ANYONE 7",
  "plan dream",
]

test "a monkey can't break the rules, and a refused command changes nothing" {
  set_time_limit(300s)
  seed = each(0..4)
  var game = Game(seed), rng = random.new(seed)
  for _ in 0..1200 {
    line = random_line(game, anything, edit rng)
    var trial = copy game, out = Page {}
    trial.obey(command.parse(line, trial.club), edit out) catch Refusal(_) {
      expect trial.is_same_as(game) and out.lines.is_empty()
    }

    _ = game.play_and_check(line)
  }

  expect game.club.year > 3
}
