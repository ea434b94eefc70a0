// Pages about people, as they are and as they will be.
import unicode
import ./club { Club, Id }
import ./lineup { Lineup }
import ./page { Page, listed }
import ./pairs
import ./person { Debut, Person, kilos }
import ./shape { Role }
import ./winter

// The pages look past `winter.oldest_sure_to_stay`, since retiring takes a few years. Half of those
// who reach it are still climbing at 55, and `future` counts on nobody older. `who` is about one
// person, and goes on to 56, when three in ten are. No rule depends on the two being different.
const oldest_in_future = 55
const oldest_in_who = 56

pub fn show_members(club: Club, tower: Lineup, edit out: Page) {
  members = club.members()
  out.heading("The club: {members.size} climbers, and {club.crowd} in the pinya")
  show_people(club, members, "in the {tower.shape.name()}", edit out, id => {
    place = tower.role_of(id)?.label else "-"
    if club.people[id].practises_on is some(lower) {
      "{place} (pair: {club.name(lower)})"
    } else {
      place
    }
  })
}

// Lists people from the lightest to the heaviest, as they'd stand from the top down.
pub fn show_people(
  club: Club,
  ids: [Id],
  last_column: Str,
  edit out: Page,
  remark: fn(Id) -> Text,
) {
  var rows: List<List<Text>> = [["", "age", "kg", "carries", "balance", "temper", last_column]]
  for id in ids.sorted_by(each => club.people[each].weight()) {
    one = club.people[id]
    rows.push([
      one.full_name(),
      "{one.age}",
      "{kilos(one.weight())}",
      "{kilos(one.strength())}",
      "{one.balance}",
      one.temper.word,
      remark(id),
    ])
  }

  out.columns(rows, "lrrrrll")
}

// The storey of a tower of nine that someone will be built for, so many years from now.
pub fn suited_role(one: Person, years: Int) -> Role {
  allowed = Role.all.filter(role => role.suits(max(one.age + years, person.joining_age)))
  allowed.last_where(role => kilos(one.weight_in(years)) <= shape.usual_kilos(role)) else allowed[0]
}

// Each time that someone stood lower than they ever had before.
pub fn steps_down(one: Person) -> List<Debut> {
  var steps = List<Debut>()
  for debut in one.journey {
    if steps.all(earlier => Int(debut.role) < Int(earlier.role)) { steps.push(debut) }
  }

  steps
}

// As in "enxaneta (1) → dosos (5)".
pub fn journey(one: Person) -> Text {
  steps_down(one).map(debut => "{debut.role.label} ({debut.year})").join(" → ")
}

pub fn show_person(club: Club, id: Id, edit out: Page) {
  one = club.people[id]
  out.heading("{one.full_name()}, {one.age}, {one.occupation()}")
  out.say("{whereabouts(one)} Balance {one.balance}, and {one.temper.word} on the day.")
  if not one.parents.is_empty() { out.say("Child of {club.names(one.parents)}.") }
  if one.spouse is some(spouse) { out.say("Married to {club.name(spouse)}.") }
  if not one.journey.is_empty() {
    out.say("The way down, and the year of each step: {journey(one)}.")
  }

  var rows: List<List<Text>> = [["year", "age", "kg", "carries", "built for"]]
  for years in [0, 2, 5, 10, 15, 20, 25].filter(
    each => each == 0 or (each <= club.years_left() and one.age + each <= oldest_in_who)
  ) {
    rows.push([
      "{club.year + years}",
      "{one.age + years}",
      "{kilos(one.weight_in(years))}",
      "{kilos(one.strength_in(years))}",
      if one.age + years < person.joining_age { "naps" } else { suited_role(one, years).label },
    ])
  }

  out.columns(rows, "rrrrl")
  show_ties(club, id, edit out)
}

fn whereabouts(one: Person) -> Str {
  match one.standing {
    :member => "One of ours."
    :neighbour => "A neighbour, who has never climbed."
    :rival => "Climbs for the other lot."
    :baby => "Too small for a sash just yet."
    :student => "Away at university."
    :gone => "No longer climbs."
  }
}

fn show_ties(club: Club, id: Id, edit out: Page) {
  others = club.members().filter(other => other != id)
  trusted = best(club, others, other => club.trust.between(id, other))
  out.say("Trusts most: {trusted}.")
  if club.people[id].practises_on is some(lower) { out.say("Practises on {club.name(lower)}.") }
  if pairs.rider(club, id) is some(upper) { out.say("Carries {club.name(upper)} on Fridays.") }
  enemies = club.feuds.filter_map(feud => feud.enemy_of(id))
  if not enemies.is_empty() { out.say("Isn't speaking to {club.names(enemies)}.", :uneasy) }
  out.say(
    "Years ahead at the right weight to stand on: {best(club, others, other => pairs.all_good_years(club, id, other).size)}."
  )
  out.say(
    "And to carry: {best(club, others, other => pairs.all_good_years(club, other, id).size)}."
  )
}

fn best(club: Club, ids: [Id], measure: fn(Id) -> Int) -> Text {
  ranked = ids.filter(id => measure(id) > 0).sorted_by(id => -measure(id))
  listed(ranked.first_items(4).map(id => "{club.name(id)} {measure(id)}"))
}

// Those who may be climbing so many years from now.
fn climbing_in(club: Club, years: Int) -> List<Id> {
  // A student is away until they're 21.
  claim every id in result {
    if club.people[id].standing == :student { club.people[id].age + years >= 21 }
  }

  club.ids().filter(id => {
    one = club.people[id]
    winter.will_be_member(one.standing, one.age + years) and one.age + years <= oldest_in_future
  })
}

pub fn show_future(club: Club, year: Int, edit out: Page) {
  club.check_is_ahead(year)
  years = year - club.year
  out.heading("Who'll be built for what in year {year}, barring surprises")
  climbing = climbing_in(club, years)
  for role in Role.all.reversed() {
    ids = climbing
      .filter(id => suited_role(club.people[id], years) == role)
      .sorted_by(id => club.people[id].weight_in(years))
    names = if ids.is_empty() {
      "nobody yet"
    } else {
      ids.map(id => "{club.name(id)}:{kilos(club.people[id].weight_in(years))}").join(" ")
    }

    for at, row in page.wrap(names, page.width - 13) {
      out.put("  {unicode.pad_end(if at == 0 { role.label } else { "" }, 11)}{row}")
    }
  }

  out.say(
    "The numbers are kilos. A 3 de 9 needs three people in each storey below the dosos.",
    :quiet,
  )
}

pub fn show_pairs(club: Club, edit out: Page) {
  out.heading("Standing pairs")
  var rows: List<List<Text>> = [["on top", "underneath", "trust", "good years ahead"]]
  for upper in club.members().sorted_by(id => club.people[id].weight()) {
    lower = club.people[upper].practises_on else continue
    rows.push([
      club.name(upper),
      club.name(lower),
      "{club.trust.between(upper, lower)}",
      "{pairs.good_years_until_outgrown(club, upper, lower).size}",
    ])
  }

  if rows.size == 1 {
    out.say("None yet. `pair NAME NAME` starts one.")
  } else {
    out.columns(rows, "llrr")
  }
}
