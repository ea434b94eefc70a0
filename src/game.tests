import unicode
import ./playing { game_in_year, hear, play, random_line, skip_to, skip_year }
import ./reading { between }

test "a tower can be planned, changed and explained" {
  var game = Game(1)
  expect hear(edit game, "towers").contains("needs a bigger pinya")
  expect hear(edit game, "plan 3 de 7").contains("3 de 7, for 250 points")
  expect hear(edit game, "plan 3 8").contains("it can only be rehearsed")
  tower = game.plans.current
  (first, second) = (game.club.name(tower.people[0]), game.club.name(tower.people[1]))
  _ = play(edit game, "swap {first} and {second}")
  expect game.plans.current.people[0] == tower.people[1]
  expect hear(edit game, "why {first}").starts_with("{first}, a baix, carries")
  expect hear(edit game, "loads").contains(second)
}

test "a feast doesn't undo a swap, even a poor one" {
  var game = Game(1)
  proposed = hear(edit game, "plan 3 7")
  expect hear(edit game, "swap laia marina") != proposed
  swapped = game.plans.current
  _ = play(edit game, "feast;plan")
  expect game.plans.current == swapped
}

test "a club with just enough people for a tower can plan it" {
  var game = game_in_year(105, 2)
  ages = game.club.members().map(id => game.club.people[id].age).sorted()
  expect ages.size == 25 and ages[..6] == [6, 7, 8, 9, 10, 12]
  expect hear(edit game, "plan 4 8").contains("On the blackboard: 4 de 8")
}

test "a command with the wrong words gets a hint" {
  var game = Game(1)
  expect hear(edit game, "swap").starts_with("Try `swap NAME NAME`")
  expect hear(edit game, "plan 3 99999999999999999999").starts_with("A tower is 2, 3 or 4 wide")
}

test "once Martí has left, his name doesn't mean Martina" {
  var game = game_in_year(18, 4)
  for line in ["pair marti laia", "who MARTÍ"] {
    expect hear(edit game, line) == "Martí isn't about any more. `club` lists everyone.\n"
  }

  expect game.prompt().starts_with("[Year 4, 4 Sundays free")
  expect hear(edit game, "pair martin laia").starts_with("Laia will stand on Martina's shoulders")
}

test "a tower goes up a storey at a time, and scores only when it's down" {
  var game = Game(1)
  expect hear(edit game, "build").starts_with("That's for the day itself")
  for line in ["festival", "build 3 5"] { expect not hear(edit game, line).contains("segons") }
  expect hear(edit game, "up").contains("segons")
  expect hear(edit game, "home").starts_with("Not with people in the air")
  expect hear(edit game, "go").contains("aleta") and game.day?.attempts == []
  expect hear(edit game, "down").contains("Descarregat")
  expect game.prompt().starts_with("[Round 2, 40 to ")
  expect hear(edit game, "build 3 5").starts_with("You've done the 3 de 5 today")
  expect hear(edit game, "build 3 6;up;top").contains("You've done the 3 de 5 today")
}

test "a tower that's been done today isn't offered again" {
  var game = Game(1)
  _ = play(edit game, "festival;build 3 5;go;down")
  towers = hear(edit game, "towers")
  for line in ["build 3 6", "up"] { expect not hear(edit game, line).contains("top:") }
  expect not game.prompt().contains("top")
  expect between(towers, "3 de 5", "\n").ends_with(" done today")
}

test "a slip of the fingers for down doesn't send a storey up" {
  var game = Game(1)
  _ = play(edit game, "festival;build 3 6")
  expect hear(edit game, "de").starts_with("I didn't follow that")
  expect game.prompt().starts_with("[1 of 6 storeys]")
}

test "three rounds make a day, and then it's next year" {
  var game = Game(1)
  _ = play(edit game, "festival")
  for _ in 0..5 { _ = play(edit game, "build;down") }
  expect game.club.year == 1
  expect hear(edit game, "build;down").contains("The day's tally")
  expect game.club.year == 2 and game.day is none
}

test "a success gets a poster, and the first of its kind is kept" {
  var game = Game(1)
  for line in ["festival", "build 3 5", "go"] {
    expect not hear(edit game, line).contains("PRESENT THE STUPENDOUS")
  }

  expect hear(edit game, "down").contains("THE FIRST UNDER")
  first = hear(edit game, "poster 3 5")
  for line in ["home", "festival", "build 3 5", "go"] {
    expect not hear(edit game, line).contains("THE FIRST UNDER")
  }

  again = hear(edit game, "down")
  expect again.contains("PRESENT THE STUPENDOUS") and not again.contains("THE FIRST UNDER")
  expect hear(edit game, "poster 3 5") == first
    and hear(edit game, "album").contains("your first 3 de 5")
}

test "there are four Sundays a year, and a refused scheme doesn't use one" {
  var game = Game(1)
  _ = play(edit game, "feast;lunch laia laia;rehearse;train")
  expect game.prompt().starts_with("[Year 1, 1 Sunday free")
  expect hear(edit game, "feast;feast").contains("no Sundays left")
  expect hear(edit game, "festival;feast").contains("too late")
  _ = play(edit game, "home")
  expect game.prompt().starts_with("[Year 2, 4 Sundays free")
}

test "a neighbour costs one Sunday, and a rival's climber two" {
  var game = Game(1)
  neighbour = game.club.name(game.club.with_standing(:neighbour)[0])
  theirs = game.club.with_standing(:rival).map(id => game.club.name(id))
  expect hear(edit game, "town").contains(neighbour)
  expect hear(edit game, "invite {theirs[0]}").contains("isn't waiting to be asked")
  _ = play(edit game, "invite {neighbour};flat {theirs[0]}")
  expect hear(edit game, "flat {theirs[1]}") == "That takes 2 Sundays, and you have 1.\n"
  expect game.club.members().size == 25 and game.club.crowd == 78
}

test "the rival has all three rounds, even if you go home early" {
  var game = Game(1)
  expect skip_year(edit game).text().contains("The day is Montaltiu's")
  expect game.seasons[0].ours == 0 and game.seasons[0].theirs > 300
}

test "neither the album nor the ending takes the credit for six storeys, which Remei built" {
  var game = Game(2)
  line = "\n  Year  1  your first 3 de 6, crowned by Alba Riera\n"
  expect hear(edit game, "festival;build 3 6;go;down;album").ends_with(line)
  _ = play(edit game, "home")
  skip_to(edit game, 30)
  expect skip_year(edit game)
    .text()
    .contains("\n  • Your finest tower was the 3 de 6, which you first brought down in year 1.\n")
  expect hear(edit game, "album").ends_with(line)
}

// Plays one line, and checks the rules that must hold whatever it was.
fn Game.play_and_check(edit self, line: Str) -> Page {
  before = copy self
  out = play(edit self, line)
  expect out.lines.all(each => unicode.display_width(each.text) <= 80)
  for (one, other) in before.club.trust.strongest() {
    expect @club.trust.between(one, other) >= before.club.trust.between(one, other)
  }

  // Only training or a growth spurt upsets the forecast of a body.
  years = @club.year - before.club.year
  for at, was in before.club.people {
    now = @club.people[at]
    if line == "train" or now.spurts > was.spurts { continue }
    expect now.weight() == was.weight_in(years) and now.strength() == was.strength_in(years)
  }

  if @climb is some(attempt) {
    for at, state in attempt.states(@club) {
      id = attempt.tower.people[at]
      expect @club.people[id].standing == :member and state.load * 2 <= state.capacity * 3
      expect attempt.tower.role_of(id)?.suits(@club.people[id].age) == true
    }
  }

  out
}

fn Game.follow_advice(edit self) {
  while @sundays > 0 {
    before = @sundays
    for line in advice.suggest(@club, @plans, @rival, @sundays).commands {
      _ = @play_and_check(line)
    }

    expect @sundays < before
  }
}

// Always tries the tower that's worth the most on average, and never calls one down.
fn Game.play_festival(edit self) {
  _ = @play_and_check("festival")
  while @day is some(day) {
    if @climb is some(attempt) {
      _ = @play_and_check(if attempt.is_crowned { "down" } else { "go" })
      continue
    }

    open = shape.all().filter(each => each.height >= 6 and not day.has_completed(each))
    towers = open.filter_map(each => @plans.safe_lineup_for(@club, each))
    best = towers.find_max_by(
      tower => wobble.odds(@club, tower, day.is_raining) * F64(tower.shape.points())
    )
    _ = @play_and_check(if best is some(at) { "build {towers[at].shape.name()}" } else { "home" })
  }
}

fn Game.first_year_of(self, height: Int) -> Int? {
  @album.first_where(each => each.shape.height == height)?.year
}

test "a club that takes advice reaches nine storeys, but not for many years" {
  set_time_limit(300s)
  var game = Game(4)
  while not game.is_over() {
    game.follow_advice()
    game.play_festival()
  }

  expect game.first_year_of(9) is some(year) and year >= 12
  expect game.club.people[game.club.star()].journey.size >= 5
}

test "a club that never schemes doesn't" {
  set_time_limit(300s)
  var game = Game(4)
  while not game.is_over() { game.play_festival() }
  expect game.first_year_of(7) is not none and game.first_year_of(9) is none
}

fn Game.is_same_as(self, other: Game) -> Bool {
  (@club, @plans, @rival, @sundays) == (other.club, other.plans, other.rival, other.sundays)
    and (@day, @climb, @album, @seasons) == (other.day, other.climb, other.album, other.seasons)
    and @dream == other.dream
    and @rng.stand_in() == other.rng.stand_in()
}

const anything: List<Text> = [
  "club",
  "who ANYONE",
  "future 9",
  "pairs",
  "town",
  "album",
  "poster 2..=4 5..=8",
  "advice",
  "help",
  "plan 2..=4 5..=8",
  "replan",
  "swap ANYONE ANYONE",
  "why ANYONE",
  "loads",
  "rehearse",
  "train",
  "feast",
  "pair ANYONE ANYONE",
  "lunch ANYONE ANYONE",
  "invite ANYONE",
  "flat ANYONE",
  "peace",
  "festival",
  "festival",
  "build 2..=4 5..=8",
  "build 2..=4 5..=8",
  "build",
  "wait",
  "home",
  "",
  "",
  "up",
  "go",
  "go",
  "top",
  "down",
  "steady ANYONE",
  "dream 2..=4 5..=8 4",
  "dream 2..=4 5..=8 12",
  "dream",
  "dream 3",
  "dream 9",
  "cast ANYONE 3",
  "cast ANYONE 7",
  "plan dream",
]

test "a monkey can't break the rules, and a refused command changes nothing" {
  set_time_limit(300s)
  seed = each(0..4)
  var game = Game(seed), rng = random.new(seed)
  for _ in 0..1200 {
    line = random_line(game, anything, edit rng)
    var trial = copy game, out = Page {}
    trial.obey(command.parse(line, trial.club), edit out) catch Refusal(_) {
      expect trial.is_same_as(game) and out.lines.is_empty()
    }

    _ = game.play_and_check(line)
  }

  expect game.club.year > 3
}
