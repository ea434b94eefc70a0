// The club from the next town: its towers, its best people, and its long memory.
import random { Rng }
import ./climb { Outcome }
import ./club { Club, Id }
import ./festival { Attempt }
import ./gossip
import ./page { Page, Refusal }
import ./pairs
import ./person { Frame, Person, kilos }
import ./shape

pub const name = "Montaltiu"
pub const captain = "Baltasar Pou"

pub data Rival {
  form: Int = 72,  // ten for each rung of the ladder of towers, in order of points
  grudge: Size = 0,
}

// Two towers to warm up, and then the best that they know.
pub fn Rival.perform(self, round: Int, is_raining: Bool, edit rng: Rng) -> Attempt {
  ladder = shape.all().sorted_by(each => each.points())
  rung = @form / 10 - (festival.rounds - round)
  luck = rng.below(100) + 12 * (round - 1) + (if is_raining { 12 } else { 0 }) - @form % 10
  outcome: Outcome = if luck < 88 {
    :safely_down
  } else if luck < 100 {
    :fell_after_crowning
  } else {
    :called_down
  }

  Attempt { shape: ladder[rung], outcome }
}

// They improve every year, and faster when they're stung. They never sink below six storeys.
fn Rival.change_form(edit self, by: Int) { @form = (@form + by).clamp(50, 135) }

pub fn Rival.take_result(edit self, has_lost: Bool, edit rng: Rng) {
  @change_form(if has_lost { 3 } else { 1 })
  if has_lost and @grudge == 0 and rng.chance(0.25) { @grudge = 1 }
}

pub fn Rival.mood(self) -> Str {
  match @grudge {
    0 => "is being insufferably gracious"
    1 => "no longer says good morning"
    2 | 3 => "has been seen writing in a small black notebook"
    else => "has named his pig after you"
  }
}

// Keeps three people worth stealing in their ranks: a broad back, a light one, and a child.
pub fn fill_ranks(edit club: Club, edit rng: Rng) {
  for id in club.with_standing(:rival) {
    if club.people[id].age is 11 | 41.. { club.people[id].standing = :gone }
  }

  theirs = club.with_standing(:rival).map(id => club.people[id])
  if not theirs.any(one => one.frame >= 920) {
    id = add_star(edit club, edit rng, rng.between(24, 32), rng.between(920, 1020))
    club.people[id].trade = "baker"
  }

  if not theirs.any(one => one.age > 11 and one.frame < 920) {
    _ = add_star(edit club, edit rng, rng.between(18, 25), rng.between(480, 680))
  }

  if not theirs.any(one => one.age < 11) {
    _ = add_star(edit club, edit rng, 7, rng.between(480, 620))
  }
}

fn add_star(edit club: Club, edit rng: Rng, age: person.Age, frame: Frame) -> Id {
  id = club.add_stranger(edit rng, age, :rival)
  edit star = club.people[id]
  star.frame = frame
  star.sinew = rng.between(112, 130)
  star.balance = rng.between(60, 78)
  id
}

pub fn Rival.poach(edit self, edit club: Club, id: Id, edit out: Page) {
  one = club.people[id]
  if one.standing != :rival {
    fail Refusal { why: "{one.name} doesn't climb for {name}. `town` shows who does." }
  }

  who = if one.age < person.adult_age {
    "{one.name}'s parents"
  } else {
    "{one.name} the {one.trade}"
  }

  out.say(
    "You happen to know of a sunny flat on your own street, and you happen to mention it to {who}. By the end of the month, {one.name} is wearing your shirt, all {kilos(one.weight())} kg of {if one.is_woman { "her" } else { "him" }}.",
    :good,
  )
  club.enrol(id)
  @change_form(-4)
  @grudge += 2
  out.say("In {name}, {captain} {@mood()}.", :uneasy)
}

pub fn Rival.make_peace(edit self, edit out: Page) {
  if @grudge == 0 {
    fail Refusal { why: "{name} has nothing against you, for once." }
  }

  @grudge = max(@grudge - 2, 0)
  out.say(
    "You take the whole club over to {name}, and put your shoulders into their pinya, as neighbours do. Afterwards {captain} {@mood()}.",
    :good,
  )
}

pub type Revenge = theft | whispers | paella | hall

// Each winter, a grudge may be paid off.
pub fn Rival.plot(edit self, edit rng: Rng) -> Revenge? {
  if rng.below(4) >= @grudge { return none }
  @grudge -= 1
  rng.choice(Revenge.all)
}

pub fn take_revenge(
  revenge: Revenge,
  edit club: Club,
  edit sundays: Size,
  edit rng: Rng,
  edit out: Page,
) {
  deed = match revenge {
    :theft => steal(edit club)
    :whispers => {
      feud = gossip.start_feud(edit club, edit rng)
      if feud is some(started) {
        "has dropped a word at the barber's. {gossip.describe(club, started)}."
      } else {
        "tries to start a quarrel, but you have them all already."
      }
    }
    :paella => {
      before = club.crowd
      club.lose_crowd(before / 8)
      "is serving free paella on your practice nights. Your pinya goes from {before} to {club.crowd}."
    }
    :hall => {
      sundays -= 1
      "has booked your rehearsal hall for a canary show. You lose a Sunday."
    }
  }

  out.bullet("Revenge! {captain} of {name} {deed}", :alarming)
}

// Takes the strongest grown-up who has nobody to stay for.
fn steal(edit club: Club) -> Text {
  loose = club.members().filter(id => {
    one = club.people[id]
    person.adult_age <= one.age <= 40
      and id != club.star()
      and one.spouse is none
      and one.practises_on is none
      and pairs.rider(club, id) is none
  })

  id = loose.max_by(each => club.people[each].strength())
    else return "goes from door to door with offers, but everyone has someone to stay for."
  club.people[id].standing = :rival
  club.feuds.retain(feud => feud.enemy_of(id) is none)
  "has found {club.name(id)} a house with a lemon tree. With no spouse or standing pair to stay for, {club.people[id].she()} has gone over to them."
}
