// Plays whole games, and checks what each winter does to the club against NOTES.md.
import ./club { Club, Id }
import ./game { Game }
import ./playing { play }
import ./reading { between, prose }
import ./shape { Shape }

fn check_growth(before: Club, after: Club, news: Str) {
  for id in before.ids() {
    (was, now) = (before.people[id], after.people[id])
    expect now.age == was.age + 1
    expect now.weight() > was.weight() or was.age + was.spurts >= 60
    if was.standing == :member {
      has_shot_up = now.weight() > was.weight_in(1)
      expect news.contains("Growth spurt! {now.name} ") == has_shot_up
    }
  }
}

// `warned` were named as restless a year ago, and have had no place since.
fn check_comings_and_goings(before: Club, after: Club, warned: [Id]) {
  expect after.people[after.star()].standing == :member
  for id in before.ids() {
    now = after.people[id]
    match (before.people[id].standing, now.standing) {
      (:member, :member) => expect now.age < 62
      (:member, :gone) => expect now.age >= 53 or warned.has(id)
      (:member, :student) => expect now.age == 18
      (:member, _) => expect now.standing == :rival and now.spouse is none
      (:student, _) => expect (now.standing == :student) == (now.age < 21)
      (:baby, _) => expect (now.standing == :baby) == (now.age < 6)
      else => expect now.standing != :member
    }
  }
}

fn check_pairs(club: Club) {
  for id in club.ids() {
    expect club.people.count(one => one.practises_on == id) <= 1
    lower = club.people[id].practises_on else continue
    expect club.members().has(id) and club.members().has(lower)
    expect club.people[id].weight() < club.people[lower].weight()
  }
}

// Pages call people by their first names, even those who have left, so none of these may have a
// later namesake: a relative, someone with a journey to tell, or one of the ending's closest pair.
fn check_names(club: Club) {
  (one, other) = club.trust.strongest()[0]
  var mentioned: List<Id> = [one, other]
  for id in club.ids() {
    mentioned.extend(club.people[id].parents)
    if club.people[id].spouse is some(spouse) { mentioned.push(spouse) }
    if not club.people[id].journey.is_empty() { mentioned.push(id) }
  }

  latest = Map.of(club.ids(), id => (club.name(id), id))
  for id in mentioned { expect latest.get(club.name(id)) == id }
}

// Those who have no place this year so far, and had none in the last two, by the test's own record.
fn idle(club: Club, last_place: Map<Id, Int>) -> List<Id> {
  club.members().filter(id => {
    year = last_place.get(id) else panic("every member is on the record")
    club.people[id].age >= 11 and year <= club.year - 3 and id != club.star()
  })
}

// A standing pair counts as a place, and newcomers start with a clean slate.
fn note_places(club: Club, edit last_place: Map<Id, Int>) {
  last_place.retain((id, _) => club.members().has(id))
  for id in club.members() {
    if not last_place.has(id) { last_place[id] = club.year - 1 }
    lower = club.people[id].practises_on else continue
    for each in [id, lower] { last_place[each] = club.year }
  }
}

test "thirty winters keep their rules, even with the rival out for revenge every year" (seed: u16) {
  set_time_limit(300s)
  var game = Game(seed), last_place = Map<Id, Int>()
  for year in 1..30 {
    // Laia is never paired, so that nothing but the story keeps her in the club.
    if year % 3 == 0 {
      others = game.club.members()[1..].sorted_by(id => game.club.people[id].weight())
      _ = play(
        edit game,
        "pair {game.club.name(others[4])} {game.club.name(others[others.size - 2])}",
      )
    }

    note_places(game.club, edit last_place)
    rehearsed = game.plans.current
    if year % 4 != 0 and prose(play(edit game, "rehearse")).starts_with("You rehearse") {
      for id in rehearsed.people { last_place[id] = year }
    }

    game.rival.grudge = 4
    _ = play(edit game, "festival")
    before = copy game.club
    warned = idle(before, last_place)
    news = prose(play(edit game, "home"))
    after = game.club

    check_growth(before, after, news)
    check_comings_and_goings(before, after, warned)
    check_pairs(after)
    check_names(after)
    expect after.crowd >= 45
    expect news.contains("Revenge!")
    expect game.sundays == if news.contains("You lose a Sunday") { 3 } else { 4 }
    expect game.plans.current.people.all(id => after.members().has(id))
    expect game.plans.safe_lineup_for(after, Shape { width: 3, height: 5 }) is not none

    note_places(after, edit last_place)
    named = if news.contains("Restless") {
      between(news, "a place this year: ", ".")
    } else {
      "nobody"
    }

    expect named == after.names(idle(after, last_place))
  }
}
