// Compares the dream's pages with a plain model of its rules, and with what happens in its year.
import random { Rng }
import ./club { Club, Id }
import ./fixtures
import ./game { Game }
import ./names
import ./page { Page, Refusal }
import ./pairs
import ./person { Person, kilos }
import ./playing { play, skip_year, skip_year_with_nobody_restless }
import ./reading { DreamRow, prose }

// A dream, with its places listed from the top as the page has them.
data Model { width: Int, height: Int, year: Int, people: List<Id?> = [] }

// As (storey, column).
fn Model.places(self) -> List<(Int, Int)> {
  var places: List<(Int, Int)> = [
    (@height - 1, 0),
    (@height - 2, 0),
    (@height - 3, 1),
    (@height - 3, 0),
  ]
  for storey in reverse 0..@height - 3 {
    for column in reverse 0..@width { places.push((storey, column)) }
  }

  places
}

// The youngest and oldest for a place, and its usual kilos.
fn Model.needs(self, at: Int) -> (Int, Int, Int) {
  if at < 4 {
    return [(6, 12, 23), (6, 12, 28), (7, 15, 38), (7, 15, 38)][at]
  }

  storey = @places()[at].0
  ([18, 16, 13, 11, 11, 11][storey], 99, [90, 82, 73, 65, 57, 49][storey])
}

fn Model.feet(self, at: Int) -> List<Int> {
  places = @places()
  (storey, column) = places[at]
  fixtures.feet(@width, @height, storey, column)
    .map(foot => places.find((storey - 1, foot)) else panic("there's a place there"))
}

fn aged(one: Person, years: Int) -> Person {
  Person { ..one, age: one.age + years, fitness: max(one.fitness - years, 0) }
}

fn Model.body(self, club: Club, id: Id) -> Person { aged(club.people[id], @year - club.year) }

fn Model.is_counted_on(self, club: Club, id: Id) -> Bool {
  one = @body(club, id)
  one.age <= 52
    and (one.standing == :member
      or (one.standing == :student and one.age >= 21)
      or (one.standing == :baby and one.age >= 6))
}

fn Model.is_right_age(self, club: Club, id: Id, at: Int) -> Bool {
  @needs(at).0 <= @body(club, id).age <= @needs(at).1
}

fn Model.trust(self, club: Club, one: Id, other: Id) -> Int {
  var trust: Int = club.trust.between(one, other)
  for (upper, lower) in [(one, other), (other, one)] {
    if club.courting == (upper, lower) and @year > club.year { trust += 25 }
    if club.people[upper].practises_on != lower { continue }
    for years in 1..=@year - club.year {
      (top, bottom) = (aged(club.people[upper], years), aged(club.people[lower], years))
      if top.weight() >= bottom.weight() or top.weight() >= bottom.strength() { break }
      trust += 12
    }
  }

  min(trust, 100)
}

fn Model.weight(self, club: Club, at: Int) -> Int {
  if @people[at] is some(id) { @body(club, id).weight() } else { @needs(at).2 * 10 }
}

// Whoever stands on a place, and how much comes down on it.
fn Model.burden(self, club: Club, at: Int) -> (Id?, Int) {
  for above in 0..at {
    feet = @feet(above)
    if not feet.has(at) { continue }
    all = @weight(club, above) + @burden(club, above).1
    share = if feet.size == 1 { all } else if feet[0] == at { all - all / 2 } else { all / 2 }
    return (@people[above], share)
  }

  (none, 0)
}

// The percentages are what the smallest pinya for each height adds to the three lowest storeys.
fn Model.good_for(self, club: Club, id: Id, at: Int) -> Int {
  help = [[45, 14, 0], [46, 15, 0], [51, 20, 0], [65, 31, 5], [75, 40, 15]][@height - 5]
  @body(club, id).strength() * (100 + (help.get(@places()[at].0) else 0)) / 100
}

fn Model.sketch(edit self, club: Club) {
  for at, (storey, _) in @places() {
    (rider, load) = @burden(club, at)
    var ranked = List<((Int, Int, Int), Text, Id)>()
    for id in club.ids() {
      if not @is_counted_on(club, id) or @people.has(id) or not @is_right_age(club, id, at) {
        continue
      }

      one = @body(club, id)
      if storey > 0 and kilos(one.weight()) > @needs(at).2 { continue }
      if load <= @good_for(club, id, at) {
        trust = if rider is some(above) { @trust(club, above, id) } else { 0 }
        ranked.push(((0, -trust, one.weight()), names.key(one.name), id))
      } else if 2 * load <= 3 * @good_for(club, id, at) {
        ranked.push(((1, -one.strength(), 0), names.key(one.name), id))
      }
    }

    @people.push(ranked.sorted().first()?.2)
  }
}

fn Model.cast(edit self, club: Club, id: Id, at: Int) -> Bool {
  if at >= @people.size or not @is_counted_on(club, id) or not @is_right_age(club, id, at) {
    return false
  }

  if @people.find(id) is some(from) {
    is_suited = @people[at] is some(other) and @is_right_age(club, other, from)
    @people[from] = if is_suited { @people[at] } else { none }
  }

  @people[at] = id
  true
}

// Returns those who are lost, from the top down.
fn Model.move_to(edit self, club: Club, year: Int) -> List<Id> {
  @year = year
  var lost = List<Id>()
  for at in 0..@people.size {
    id = @people[at] else continue
    if @is_counted_on(club, id) and @is_right_age(club, id, at) { continue }
    lost.push(id)
    @people[at] = none
  }

  lost
}

fn Model.joints(self) -> List<(Id, Id)> {
  List
    .filled_by(@people.size, at => {
      @feet(at).filter_map(below => (try @people[at], try @people[below]))
    })
    .join([])
}

// Tries pairing every joint, in a copy of the club.
fn Model.last_line(self, game: Game) -> Text {
  joints = @joints()
  var best = "No new pair would help.", most = joints.sum(((a, b)) => @trust(game.club, a, b))
  for (upper, lower) in joints {
    var trial = copy game.club, out = Page {}
    pairs.form(edit trial, upper, lower, edit out) catch Refusal(_) { continue }
    total = joints.sum(((a, b)) => @trust(trial, a, b))
    if total <= most { continue }
    most = total
    best = "Try `pair {trial.name(upper)} {trial.name(lower)}`, for a trust of {@trust(trial, upper, lower)} by then."
  }

  best
}

fn Model.check_page(self, game: Game, shown: Page) {
  club = game.club
  var rows = List<DreamRow>(), overloaded = List<Id>()
  for at, holder in @people {
    load = @burden(club, at).1
    if holder is some(id) and 2 * load > 3 * @good_for(club, id, at) { overloaded.push(id) }
    rows.push(DreamRow {
      name: holder.map(id => club.name(id)) else "?",
      weighs: @weight(club, at),
      carries: load,
      good_for_kilos: holder.map(id => kilos(@good_for(club, id, at))),
      stands_on: @feet(at)
        .map(below => match (holder, @people[below]) {
          (_, none) => "?"
          (none, some(lower)) => club.name(lower)
          (some(upper), some(lower)) => "{club.name(lower)} {@trust(club, upper, lower)}"
        })
        .join(", "),
    })
  }

  expect reading.dream_table(shown) == rows
  expect prose(shown).contains("won't ask") == not overloaded.is_empty()
  warning = if overloaded.is_empty() { "" } else { "that much of {club.names(overloaded)}. " }
  expect prose(shown).ends_with(warning + @last_line(game))
}

fn Model.pass_winter(edit self, club: Club, news: Str) {
  lost = @people.filter_map(id => id).filter(id => not @is_counted_on(club, id))
  @people = @people.map(holder => if holder is some(id) and lost.has(id) { none } else { holder })
  loss = if lost.is_empty() { "" } else { " • The dream has lost {club.names(lost)}." }
  reminder = if @year == club.year {
    " • This is the year of your dream. `plan dream` chalks it up."
  } else {
    ""
  }

  expect news.ends_with(loss + reminder) and news.count("dream") == (loss + reminder).count("dream")
}

// Trains, and pairs or matches some of those who stand together in the dream.
fn scheme(edit game: Game, joints: [(Id, Id)], edit rng: Rng) {
  for verb in ["pair", "lunch", "pair", "lunch"] {
    (one, other) = rng.choice(joints) else break
    _ = play(edit game, "{verb} {game.club.name(one)} {game.club.name(other)}")
  }

  _ = play(edit game, "train")
}

fn dream_at_random(edit game: Game, most_years: Int, edit rng: Rng) -> Model {
  year = game.club.year + rng.between(0, most_years)
  var model = Model { width: rng.between(2, 4), height: rng.between(5, 9), year }
  model.sketch(game.club)
  shown = play(edit game, "dream {model.width} {model.height} {year}")
  model.check_page(game, shown)
  model
}

test "over the years, the dream's pages and news follow its rules" {
  set_time_limit(300s)
  seed = each(0..8)
  var game = Game(seed), rng = random.new(seed)
  var model = dream_at_random(edit game, 15, edit rng)
  for _ in 0..12 {
    scheme(edit game, model.joints(), edit rng)
    for _ in 0..4 {
      about = game.club.ids().filter(id => game.club.people[id].standing != :gone)
      (id, at) = (about[rng.below(about.size)], rng.below(model.people.size + 1))
      before = copy game
      answer = play(edit game, "cast {game.club.name(id)} {at + 1}")
      if model.cast(game.club, id, at) {
        model.check_page(game, answer)
      } else {
        expect answer.lines.size == 1
      }

      expect game.club == before.club and game.rng.stand_in() == before.rng.stand_in()
    }

    game.rival.grudge = 4
    news = prose(skip_year(edit game))
    if model.year >= game.club.year {
      model.pass_winter(game.club, news)
      shown = play(edit game, "dream")
      model.check_page(game, shown)
    } else {
      expect not news.contains("dream")
        and prose(play(edit game, "dream")).starts_with("You have no dream")
    }

    if model.year < game.club.year or rng.chance(0.3) {
      model = dream_at_random(edit game, 15, edit rng)
    }
  }
}

test "a dream that's moved back and forth follows its rules, and the winters go by its new year" {
  set_time_limit(300s)
  seed = each(0..6)
  var game = Game(seed), rng = random.new(seed)
  var model = dream_at_random(edit game, 15, edit rng)
  for _ in 0..10 {
    scheme(edit game, model.joints(), edit rng)
    for line in ["festival", "home"] {
      year = (model.year + rng.between(-4, 4)).clamp(game.club.year, 30)
      lost = model.move_to(game.club, year)
      answer = play(edit game, "dream {year}")
      loss = if lost.is_empty() { "" } else { "The dream has lost {game.club.names(lost)}. " }
      expect prose(answer)
        .starts_with("{loss}── The dream: a {model.width} de {model.height} in year {year},")
      model.check_page(game, answer)

      news = prose(play(edit game, line))
      if line == "home" and year >= game.club.year { model.pass_winter(game.club, news) }
    }

    expect (game.dream is none) == (model.year < game.club.year)
    if game.dream is none or rng.chance(0.3) { model = dream_at_random(edit game, 15, edit rng) }
  }
}

test "between two who are alike, the sketch goes alphabetically, ignoring accents" {
  var game = Game { ..Game(1), club: fixtures.small_club() }
  game.club.people[game.club.find("Ona")].name = "Àgata"
  rows = reading.dream_table(play(edit game, "dream 3 6 1"))
  expect rows.map(row => row.name)[2..]
    == ["Eva", "Berta", "Àgata", "Aina", "Neus", "Biel", "Nil", "Pol", "Jordi", "Pau", "Quim"]
}

// A growth spurt, leaving, or a wedding that nobody had arranged.
fn is_surprised(before: Club, after: Club, id: Id) -> Bool {
  (was, now) = (before.people[id], after.people[id])
  is_engaged = before.courting is some((one, other)) and (id == one or id == other)
  now.spurts != was.spurts
    or now.standing != :member
    or (now.spouse != was.spouse and not is_engaged)
}

// Casts the lightest who's accepted in each vacant place, however heavy that is.
fn fill_vacancies(edit game: Game) {
  for id in game.club.members().sorted_by(each => game.club.people[each].weight()) {
    people = game.dream?.people else panic("there's a dream")
    vacant = people.find_last_where(holder => holder is none) else return
    if not people.has(id) {
      _ = play(edit game, "cast {game.club.name(id)} {people.size - vacant}")
    }
  }
}

test "barring surprises, what the dream said is what loads says in its year" {
  set_time_limit(300s)
  var fulfilled = 0
  for seed in 0..24 {
    var game = Game(seed), rng = random.new(seed)
    year = 2 + seed % 3
    _ = play(edit game, "dream 2 {5 + seed % 2} {year}")
    fill_vacancies(edit game)
    scheme(edit game, game.dream?.joints() else [], edit rng)
    foretold = reading.dream_table(play(edit game, "dream"))
    before = copy game.club
    while game.club.year < year { _ = skip_year_with_nobody_restless(edit game) }
    if foretold.any(
      row => row.name == "?" or is_surprised(before, game.club, before.find(row.name))
    ) {
      continue
    }

    _ = play(edit game, "plan dream")
    found = reading.loads_table(play(edit game, "loads")).reversed()
    expect found.map(row => (row.name, row.weighs, row.carries))
      == foretold.map(row => (row.name, row.weighs, row.carries))
    expect found.map(row => row.stands_on.map(((name, trust)) => "{name} {trust}").join(", "))
      == foretold.map(row => row.stands_on)
    fulfilled += 1
  }

  expect fulfilled >= 5
}
