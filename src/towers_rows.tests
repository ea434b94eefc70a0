// Each row of `towers` gives a chance, or else the true reason that the tower can't be built.
import random
import ./game { Game }
import ./page { Page }
import ./playing { play, random_line, would_climb }
import ./reading { between, listed_points, prose }
import ./shape { Shape }

// What `towers` says of a tower's chance.
fn outlook(towers: Page, name: Str) -> Text {
  between(towers.text(), name, "\n").words().list()[3..].join(" ")
}

test "towers puts an unsafe swap down to the player, until they replan" {
  var game = Game(1)
  _ = play(edit game, "swap marina jana;swap laia amadeu")
  expect outlook(play(edit game, "towers"), "3 de 6") == "your own lineup is unsafe"
  _ = play(edit game, "replan")
  expect outlook(play(edit game, "towers"), "3 de 6") == "99%"
}

test "towers blames an unsafe dream that's off the blackboard, but a small pinya comes first" {
  var game = Game(1)
  _ = play(edit game, "plan 3 8;swap pilar arnau")
  _ = play(edit game, "dream 2 6 1;cast amadeu 2;cast jana 1;cast marina 3;plan dream")
  towers = play(edit game, "plan 3 6;towers")
  expect outlook(towers, "2 de 6") == "your own lineup is unsafe"
  expect outlook(towers, "3 de 8") == "needs a bigger pinya"
}

// Why `build` wouldn't start a tower, in the words of `towers`.
fn obstacle(game: Game, tower: Shape, is_own: Bool) -> Text? {
  if would_climb(game, "build {tower.name()}") { return none }
  if game.day?.has_completed(tower) == true { return "done today" }
  if game.club.crowd < shape.crowd_needed(tower.height) { return "needs a bigger pinya" }
  if is_own { "your own lineup is unsafe" } else { "needs more or stronger people" }
}

const meddling: List<Text> = [
  "swap MEMBER MEMBER", "swap MEMBER MEMBER", "swap MEMBER MEMBER", "swap MEMBER MEMBER",
  "swap MEMBER MEMBER", "swap MEMBER MEMBER", "plan 3 6..=7", "plan 2 7", "plan 3 8", "replan",
  "cast MEMBER 8", "plan dream",
]

test "each row of towers has a chance if it can be built, and otherwise the true reason" {
  set_time_limit(300s)
  var seen = Set<Text>()
  for seed in 0..8 {
    var game = Game(seed), rng = random.new(seed), own = Set<Shape>()
    if seed % 2 == 0 { game.club.crowd = 210 }
    _ = play(edit game, "dream 4 7 2;festival;build 3 6;go;go;down")
    for _ in 0..60 {
      line = random_line(game, meddling, edit rng)
      if not prose(play(edit game, line)).contains("On the blackboard") { continue }
      if line.starts_with("swap") or line == "plan dream" { own.add(game.plans.current.shape) }
      if line == "replan" { _ = own.swap_remove(game.plans.current.shape) }
    }

    (towers, round) = (play(edit game, "towers"), game.resumption())
    for tower in shape.all() {
      if obstacle(game, tower, own.has(tower)) is some(reason) {
        expect outlook(towers, tower.name()) == reason
        expect listed_points(round, tower) is none
        seen.add(reason)
      } else {
        expect outlook(towers, tower.name()).ends_with("%")
      }
    }
  }

  expect seen.size == 4
}
