// Standing pairs: two people who practise together every week, one on the other, for years.
import ./club { Club, Id }
import ./page { Page, Refusal, listed }
import ./person { Weight }
import ./winter

pub const trust_a_year = 12

// The lighter goes on top. Each person has at most one partner above, and one below.
pub fn form(edit club: Club, one: Id, other: Id, edit out: Page) {
  club.check_two_members(one, other)
  is_lighter = club.people[one].weight() < club.people[other].weight()
  (upper, lower) = if is_lighter { (one, other) } else { (other, one) }
  if club.people[upper].practises_on == lower { fail Refusal { why: "They're a pair already." } }
  if not fits(club, upper, lower, 0) {
    fail Refusal { why: "Neither of them is light enough for the other to carry every week." }
  }

  if club.people[upper].practises_on is some(former) {
    out.say("{club.name(upper)} gives up practising on {club.name(former)}.")
  }

  if rider(club, lower) is some(former) {
    out.say("{club.name(former)} gives up practising on {club.name(lower)}.")
    club.people[former].practises_on = none
  }

  club.people[upper].practises_on = lower
  practise(edit club, upper, lower)
  ending = if club.has_winter_ahead() {
    ", and grows by {trust_a_year} a year. {outlook(club, upper, lower)}"
  } else {
    "."
  }

  out.say(
    "{club.name(upper)} will stand on {club.name(lower)}'s shoulders every Friday from now on. Their trust is {club.trust.between(upper, lower)}{ending}"
  )
}

fn outlook(club: Club, upper: Id, lower: Id) -> Text {
  year = parting_year(club, upper, lower) else return "It could last as long as they both climb."
  "At this rate {club.name(upper)} will be too heavy for it in year {year}."
}

// The first of the years to come in which `upper` will be too heavy, barring surprises.
fn parting_year(club: Club, upper: Id, lower: Id) -> Int? {
  for years in 1..=club.years_left() {
    if not fits(club, upper, lower, years) { return club.year + years }
  }

  none
}

// Who practises on this person's shoulders.
pub fn rider(club: Club, lower: Id) -> Id? {
  club.members().first_where(id => club.people[id].practises_on == lower)
}

pub fn fits(club: Club, upper: Id, lower: Id, years: Int) -> Bool {
  (top, bottom) = (club.people[upper], club.people[lower])
  top.weight_in(years) < min(bottom.weight_in(years), bottom.strength_in(years))
}

fn practise(edit club: Club, upper: Id, lower: Id) {
  club.trust.build(upper, lower, trust_a_year)
  club.people[upper].practise(2)
  for id in [upper, lower] { club.people[id].last_placed = club.year }
}

// Each winter, a pair either grows closer or is parted. What trust they have, they keep.
pub fn pass(edit club: Club, edit out: Page) {
  claim club.trust.keeps(old club.trust)

  var parted = List<Text>()
  for upper in club.ids() {
    lower = club.people[upper].practises_on else continue
    are_here = [upper, lower].all(id => club.people[id].standing == :member)
    if are_here and fits(club, upper, lower, 0) {
      practise(edit club, upper, lower)
      continue
    }

    club.people[upper].practises_on = none
    if are_here {
      out.bullet(
        "{club.name(upper)} has grown too heavy for Fridays on {club.name(lower)}. Their trust of {club.trust.between(upper, lower)} will keep, whichever way up they next meet."
      )
    } else {
      parted.push("{club.name(upper)} on {club.name(lower)}")
    }
  }

  if not parted.is_empty() { out.bullet("No more Fridays for {listed(parted)}.") }
}

// The right weight for the storey above is 3 to 16 kg lighter. These are in tenths of a kilo.
const least_good_gap: Weight = 30
const greatest_good_gap: Weight = 160

// Those of the years that are left in which `upper` will be the right weight for the storey above,
// and neither can have retired, even if a standing pair would have been outgrown by then.
pub fn all_good_years(club: Club, upper: Id, lower: Id) -> List<Int> {
  claim every year in result { club.year <= year <= club.year + club.years_left() }

  (top, bottom) = (club.people[upper], club.people[lower])
  var good = List<Int>()
  for years in 0..=club.years_left() {
    gap = bottom.weight_in(years) - top.weight_in(years)
    are_sure_to_stay = max(top.age, bottom.age) + years <= winter.oldest_sure_to_stay
    if least_good_gap <= gap <= greatest_good_gap and are_sure_to_stay {
      good.push(club.year + years)
    }
  }

  good
}

// The good years that they'd have as a standing pair, which ends when it's first outgrown.
pub fn good_years_until_outgrown(club: Club, upper: Id, lower: Id) -> List<Int> {
  // A good year counts just if they'll still fit after every winter until then.
  claim every year in result {
    every years in 1..=year - club.year { fits(club, upper, lower, years) }
  }

  claim every year in all_good_years(club, upper, lower) {
    result.has(year) or any years in 1..=year - club.year { not fits(club, upper, lower, years) }
  }

  good = all_good_years(club, upper, lower)
  parting = parting_year(club, upper, lower) else return good
  good.filter(year => year < parting)
}
