// The year in which `pair` says that a pair will be outgrown, and the good years that `pairs` and
// `advice` count until then, held against what the winters bring.
import random { Rng }
import ./club { Club, Id }
import ./fixtures { trained_game }
import ./game { Game }
import ./page { Page, Refusal }
import ./pairs
import ./playing { play, skip_year_with_nobody_restless }
import ./reading { between, prose }

test "pair allows for training that fades" {
  var game = Game(2)
  (upper, lower, year) = each(("Laia", "Esteve", 18), ("Montse", "Pau", 22))
  expect prose(play(edit game, "train;train;train;pair {upper} {lower}"))
    .ends_with("At this rate {upper} will be too heavy for it in year {year}.")
}

test "Remei passes over a pair that would part before its good years" {
  var game = Game(887)
  expect prose(play(edit game, "lunch ramon jordi;advice"))
    .contains("Ricard will be the right weight for Zenó for 17 years.")
}

test "pairs counts no good year after the parting, though who does" {
  var game = Game(887)
  expect prose(play(edit game, "lunch ramon jordi;pair blanca ariadna"))
    .ends_with("for it in year 3.")
  expect prose(play(edit game, "pair ricard zeno;pairs"))
    .ends_with("Blanca Ariadna 12 0 Ricard Zenó 12 17")
  expect prose(play(edit game, "who blanca")).contains("to stand on: Ariadna 23,")
}

// Pairs two people, and returns the one on top, or none if it's refused.
fn form(edit club: Club, one: Id, other: Id, edit out: Page) -> Id? {
  pairs.form(edit club, one, other, edit out) catch Refusal(_) { return none }
  if club.people[one].practises_on == other { one } else { other }
}

// The first of the years that are left in which `upper` is too heavy for `lower`. It takes the
// winters one at a time, with no surprises and nobody leaving.
fn year_outgrown(club: Club, upper: Id, lower: Id) -> Int? {
  var top = copy club.people[upper], bottom = copy club.people[lower]
  for year in club.year + 1..=30 {
    top.grow_older()
    bottom.grow_older()
    if top.weight() >= bottom.weight() or top.weight() >= bottom.strength() { return year }
  }

  none
}

test "pair gives the first year in which the one on top is too heavy, for any two in any year" (
  seed: u16,
) {
  var rng = random.new(seed)
  var club = trained_game(seed, edit rng).club
  club.year = rng.between(1, 30)
  members = club.members()
  for one in members {
    var out = Page {}
    other = members[rng.below(members.size)]
    upper = form(edit club, one, other, edit out) else continue
    lower = if upper == one { other } else { one }
    expect prose(out).ends_with(match year_outgrown(club, upper, lower) {
      some(year) => "At this rate {club.name(upper)} will be too heavy for it in year {year}."
      none if club.year == 30 => "Their trust is {club.trust.between(upper, lower)}."
      none => "It could last as long as they both climb."
    })
  }
}

test "barring surprises, the winter's news parts each pair in the year that pair gave" {
  set_time_limit(300s)
  var parted = 0
  for seed in 0..6 {
    var rng = random.new(seed), outlooks = Map<Id, Text>()
    var game = trained_game(seed, edit rng)

    // With weak backs, some pairs are parted for want of strength before anyone retires.
    for edit one in game.club.people { one.sinew = rng.between(30, 60) }
    members = game.club.members()
    for one in members {
      var out = Page {}
      other = members[rng.below(members.size)]
      outlooks[form(edit game.club, one, other, edit out) else continue] = prose(out)
    }

    start = copy game.club
    while game.club.year < 30 {
      before = copy game.club
      news = prose(skip_year_with_nobody_restless(edit game))
      for upper, outlook in outlooks {
        lower = before.people[upper].practises_on else continue
        are_unsurprised = [upper, lower].all(id => {
          one = game.club.people[id]
          one.standing == :member and one.spurts == start.people[id].spurts
        })

        if not are_unsurprised { continue }
        is_due = outlook.ends_with("too heavy for it in year {game.club.year}.")
        expect news.contains("{start.name(upper)} has grown too heavy for Fridays") == is_due
        if is_due { parted += 1 }
      }
    }
  }

  expect parted >= 8
}

// The years that are left in which `upper` is 3 to 16 kg lighter than `lower`, and neither is
// over 52. It too takes the winters one at a time.
fn years_well_matched(club: Club, upper: Id, lower: Id) -> List<Int> {
  var top = copy club.people[upper], bottom = copy club.people[lower], years = List<Int>()
  for year in club.year..=30 {
    if 30 <= bottom.weight() - top.weight() <= 160 and top.age <= 52 and bottom.age <= 52 {
      years.push(year)
    }

    top.grow_older()
    bottom.grow_older()
  }

  years
}

// Checks the good years that a page gave a pair. Returns whether a parting cost them any.
fn check_good_years(club: Club, upper_name: Str, lower_name: Str, given: Str) -> Bool {
  (upper, lower) = (club.find(upper_name), club.find(lower_name))
  matched = years_well_matched(club, upper, lower)
  parting = year_outgrown(club, upper, lower) else 31
  expect reading.number(given) == matched.count(year => year < parting)
  matched.any(year => year >= parting)
}

// With weak backs, many pairs are parted while they're still a good match in weight.
fn weak_game(seed: Int, edit rng: Rng) -> Game {
  var game = trained_game(seed, edit rng)
  for edit one in game.club.people { one.sinew = rng.between(40, 80) }
  game.club.year = seed % 30 + 1
  game
}

test "pairs counts just the good years that come before each pair is outgrown" {
  var cut_short = 0
  for seed in 0..60 {
    var rng = random.new(seed), out = Page {}
    var game = weak_game(seed, edit rng)
    members = game.club.members()
    for one in members {
      _ = form(edit game.club, one, members[rng.below(members.size)], edit out)
    }

    for line in play(edit game, "pairs").lines[3..] {
      [upper, lower, _, given] = line.text.words().list() else panic("a row has four columns")
      if check_good_years(game.club, upper, lower, given) { cut_short += 1 }
    }
  }

  expect cut_short >= 20
}

test "advice counts just the good years that come before its pair is outgrown" {
  set_time_limit(300s)
  var cut_short = 0
  for seed in 0..240 {
    var rng = random.new(seed)
    var game = weak_game(seed, edit rng)

    // Now Remei has nothing more pressing than a pair.
    game.sundays = 3
    game.club.feuds.clear()
    advice = prose(play(edit game, "advice")).replace("\"", "")
    if not advice.contains("`pair ") { continue }
    (upper, lower) = (between(advice, "knitting. ", " "), between(advice, "weight for ", " "))
    if check_good_years(game.club, upper, lower, between(advice, "{lower} for ", " years")) {
      cut_short += 1
    }
  }

  expect cut_short >= 3
}
