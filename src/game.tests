// Whatever is typed, the rules hold, and a command that's refused changes nothing.
import ./playing { play_and_check, random_line }

fn Game.is_same_as(self, other: Game) -> Bool {
  (@club, @plans, @rival, @sundays) == (other.club, other.plans, other.rival, other.sundays)
    and (@day, @climb, @album, @seasons) == (other.day, other.climb, other.album, other.seasons)
    and @dream == other.dream
    and @rng.stand_in() == other.rng.stand_in()
}

const anything: List<Text> = [
  "club",
  "who ANYONE",
  "future 9",
  "pairs",
  "town",
  "album",
  "poster 2..=4 5..=8",
  "advice",
  "help",
  "plan 2..=4 5..=8",
  "replan",
  "swap ANYONE ANYONE",
  "why ANYONE",
  "loads",
  "rehearse",
  "train",
  "feast",
  "pair ANYONE ANYONE",
  "lunch ANYONE ANYONE",
  "invite ANYONE",
  "flat ANYONE",
  "peace",
  "festival",
  "festival",
  "build 2..=4 5..=8",
  "build 2..=4 5..=8",
  "build",
  "wait",
  "home",
  "",
  "",
  "up",
  "go",
  "go",
  "top",
  "down",
  "steady ANYONE",
  "dream 2..=4 5..=8 4",
  "dream 2..=4 5..=8 12",
  "dream",
  "dream 3",
  "dream 9",
  "cast ANYONE 3",
  "cast ANYONE 7",
  "plan dream",
]

test "a monkey can't break the rules, and a refused command changes nothing" {
  set_time_limit(300s)
  seed = each(0..4)
  var game = Game(seed), rng = random.new(seed)
  for _ in 0..1200 {
    line = random_line(game, anything, edit rng)
    var trial = copy game, out = Page {}
    trial.obey(command.parse(line, trial.club), edit out) catch Refusal(_) {
      expect trial.is_same_as(game) and out.lines.is_empty()
    }

    _ = play_and_check(edit game, line)
  }

  expect game.club.year > 3
}
