// What a year does to the club: people grow, come and go, marry and fall out.
import random { Rng }
import ./club { Club, Id }
import ./gossip
import ./page { Page, listed }
import ./pairs
import ./person { Age, Standing, kilos }
import ./shape { Role }

const homecoming_age = person.adult_age + 3  // for a student
pub const oldest_sure_to_stay = 52           // Anyone older may retire.

pub fn pass(edit club: Club, edit rng: Rng, edit out: Page) {
  claim club.trust.keeps(old club.trust)
  claim club.keeps_time(old club)
  claim club.has_only_aged(old club, 1)

  unplaced = club.members().filter(id => is_restless(club, id))
  club.year += 1
  for edit one in club.people { one.grow_older() }
  club.lose_crowd(club.crowd / 16)

  growth_spurts(edit club, edit rng, edit out)
  outgrowing(club, edit out)
  departures(edit club, unplaced, edit rng, edit out)
  arrivals(edit club, edit rng, edit out)
  pairs.pass(edit club, edit out)
  gossip.pass(edit club, edit rng, edit out)
}

// Everyone's body and trust as they'll be in a later year, barring surprises. This is the part of
// `pass` that changes those and needs no luck, so the two have to be kept in step.
pub fn foresee(today: Club, year: Int) -> Club {
  require year >= today.year

  claim result.year == year and result.people.size == today.people.size
  claim every at, one in today.people { result.people[at].has_only_aged(one, year - today.year) }

  var club = copy today, unread = Page {}
  while club.year < year {
    club.year += 1
    for edit one in club.people { one.grow_older() }
    pairs.pass(edit club, edit unread)
    _ = gossip.marry_the_courting(edit club, edit unread)
  }

  club
}

// Whether someone who has this standing today will be a member at that age, unless they leave.
pub fn will_be_member(today: Standing, age: Int) -> Bool {
  match today {
    :member => true
    :student => age >= homecoming_age
    :baby => age >= person.joining_age
    :neighbour | :rival | :gone => false
  }
}

fn growth_spurts(edit club: Club, edit rng: Rng, edit out: Page) {
  claim club.has_only_aged(old club, 0)

  for id in club.members() {
    edit one = club.people[id]
    if not 7 <= one.age <= 14 or one.spurts >= 2 or not rng.chance(0.08) { continue }

    before = person.weight_at(one.frame, one.age + one.spurts - 1)
    one.spurts += 1
    despair = [
      "has outgrown three pairs of white trousers",
      "has eaten everything in the house",
      "seems to have been watered overnight",
    ]
    out.bullet(
      "Growth spurt! {one.name} {despair[rng.below(despair.size)]}: {kilos(before)} kg last year, and {kilos(one.weight())} now."
    )
  }
}

fn outgrowing(club: Club, edit out: Page) {
  for id in club.members() {
    one = club.people[id]
    if one.age == Role.enxaneta.oldest + 1 and one.has_been(:enxaneta) {
      out.bullet(
        "{one.name} is {one.age}, and hands {one.her()} little helmet down. From now on the way is downward, and {one.she()} can't wait."
      )
    }
  }
}

// Someone who has gone this many seasons without a place may leave after one more.
const patience = 2

pub fn is_restless(club: Club, id: Id) -> Bool {
  one = club.people[id]
  one.age >= 11 and club.year - 1 - one.last_placed >= patience and id != club.star()
}

// `unplaced` are those who were restless all last year.
fn departures(edit club: Club, unplaced: [Id], edit rng: Rng, edit out: Page) {
  var drifted = List<Id>()
  for id in club.members().filter(each => each != club.star()) {
    edit one = club.people[id]
    if rng.below(10) < one.age - oldest_sure_to_stay {
      one.standing = :gone
      club.crowd += 2
      out.bullet(
        "{one.full_name()} folds {one.her()} sash at {one.age}, and will be in the pinya, telling everyone how it's done."
      )
    } else if unplaced.has(id) and rng.chance(0.6) {
      one.standing = :gone
      club.crowd += 1
      drifted.push(id)
    } else if one.age == person.adult_age and rng.chance(0.2) {
      one.standing = :student
      out.bullet(
        "{one.name} is off to study in Barcelona for three years, with a suitcase full of sausage."
      )
    }
  }

  if not drifted.is_empty() {
    out.bullet(
      "With no place in the tower, {club.names(drifted)} will make do with the pinya from now on.",
      :uneasy,
    )
  }
}

fn arrivals(edit club: Club, edit rng: Rng, edit out: Page) {
  for id in club.ids() {
    one = club.people[id]
    if one.standing == :student and one.age == homecoming_age {
      out.bullet(
        "{one.name} is home from Barcelona, with opinions, and weighs {kilos(one.weight())} kg.",
        :good,
      )
      club.enrol(id)
    }
  }

  var joined = List<Id>()
  if rng.chance(0.5) {
    joined.push(club.add_stranger(edit rng, rng.between(11, 26), :member))
  }

  // Word gets round when the club is short, so that there's always a tower that it can build.
  for (youngest, oldest, wanted) in [(6, 7, 2), (7, 12, 4), (18, 45, 10)] {
    while headcount(club, youngest, oldest) < wanted {
      joined.push(
        club.add_stranger(edit rng, youngest + rng.below((oldest - youngest) / 2 + 1), :member)
      )
    }
  }

  if not joined.is_empty() {
    out.bullet("New at practice: {listed(joined.map(id => club.people[id].introduction()))}.")
  }
}

fn headcount(club: Club, youngest: Age, oldest: Age) -> Int {
  club.members().count(id => youngest <= club.people[id].age <= oldest)
}

pub fn warn_of_restlessness(club: Club, edit out: Page) {
  restless = club.members().filter(id => is_restless(club, id))
  if not restless.is_empty() {
    out.bullet(
      "Restless, and may leave unless given a place this year: {club.names(restless)}.",
      :uneasy,
    )
  }
}
