// One person, and how a body changes with the years.

import ./club { Id }
import ./shape { Role }

// Weights are in tenths of a kilo, so that they add up exactly.
pub type Weight = Int where 0 <= it <= 2000
pub type Frame = Int where 450 <= it <= 1100
pub type Age = Int where it >= 0
pub type Percent = Int where 0 <= it <= 100

pub table Temper | word: Str | jitters: Int {
  calm           | "calm"    | 2
  lively         | "lively"  | 3
  jumpy          | "jumpy"   | 4
}

pub type Standing =
  | member
  | neighbour  // lives in town, and might be invited
  | rival      // climbs for the other club
  | baby       // joins when old enough
  | student    // is away, and will be back
  | gone       // has retired to the pinya, or moved on

// The first time that someone helped to crown a tower from a storey.
pub data Debut { role: Role, year: Int }

pub data Person {
  name: Text,
  family: Text,
  trade: Text,
  is_woman: Bool,
  age: Age,
  frame: Frame,  // the weight that they'll have at 22
  sinew: Int,    // natural strength for their weight, where 100 is ordinary
  balance: Percent,
  temper: Temper,
  standing: Standing = :member,
  spurts: Age = 0,  // how many years their body is ahead of their age
  fitness: Percent = 0,
  is_shaken: Bool = false,  // by a fall, until the day is over
  last_placed: Int = 0,     // the last year that they had a place in a tower
  journey: List<Debut> = [],
  practises_on: Id? = none,
  spouse: Id? = none,
  parents: List<Id> = [],
}

pub const joining_age = 6
pub const adult_age = 18
const full_grown_age = 22

// Thousandths of the full-grown weight, at each age until then.
const growth: [Int; 22] = [
  50, 140, 180, 210, 240, 270, 300, 335, 375, 420, 470,
  530, 600, 680, 755, 820, 870, 910, 940, 960, 975, 990,
]

// Grown-ups go on filling out until they're sixty.
pub fn weight_at(frame: Frame, age: Age) -> Weight {
  share = if age < full_grown_age {
    growth[age]
  } else {
    1000 + 6 * (min(age, 60) - full_grown_age)
  }

  frame * share / 1000
}

pub proof fn everyone_gets_heavier(frame: Frame, age: Age) {
  require age < 60

  claim weight_at(frame, age + 1) > weight_at(frame, age)
}

// Strength for one's weight, as a percentage of what it is in the prime of life.
pub fn vigour_at(age: Age) -> Int {
  if age < 24 {
    45 + age * 55 / 24
  } else if age <= 38 {
    100
  } else {
    max(100 - 2 * (age - 38), 30)
  }
}

pub fn Person.weight(self) -> Weight { @weight_in(0) }

pub fn Person.weight_in(self, years: Age) -> Weight { weight_at(@frame, @age + @spurts + years) }

// Training fades by one each winter, until there's none left.
fn Person.fitness_in(self, years: Age) -> Percent { max(@fitness - years, 0) }

// What they can carry without help, in tenths of a kilo.
pub fn Person.strength(self) -> Int { @strength_in(0) }

pub fn Person.strength_in(self, years: Age) -> Int {
  @weight_in(years) * 2 * vigour_at(@age + years) * (@sinew + @fitness_in(years)) / 10_000
}

// So many winters have passed, with no growth spurt and no more training.
pub spec fn Person.has_only_aged(self, before: Person, years: Int) -> Bool {
  @age == before.age + years
    and @fitness == max(before.fitness - years, 0)
    and (@frame, @spurts, @sinew) == (before.frame, before.spurts, before.sinew)
}

// What `who` and `pair` go by is what the winters bring, and what the dream foresees.
pub proof fn forecasts_come_true(today: Person, later: Person, years: Age) {
  require later.has_only_aged(today, years)

  claim later.weight() == today.weight_in(years) and later.strength() == today.strength_in(years)
}

// Children learn four times as fast, and everyone learns less as they near perfection.
pub fn Person.practise(edit self, lessons: Int) {
  require 0 <= lessons <= 25

  pace = if @age < 15 { 4 } else { 1 }
  @balance += ((100 - @balance) * lessons * pace + 50) / 100
}

pub fn Person.grow_older(edit self) {
  claim @has_only_aged(old self, 1)

  // Every year, the light get heavier.
  claim if old @age + old @spurts < 60 { @weight() > (old self).weight() }

  @age += 1
  @is_shaken = false
  @fitness = @fitness_in(1)
}

pub fn Person.has_been(self, role: Role) -> Bool { @journey.any(debut => debut.role == role) }

pub fn Person.introduction(self) -> Text { "{@name} ({@age}, {kilos(@weight())} kg)" }

pub fn Person.full_name(self) -> Text { "{@name} {@family}" }

pub fn Person.occupation(self) -> Text {
  if @age < joining_age { return "small child" }
  if @age >= adult_age { @trade } else if @is_woman { "schoolgirl" } else { "schoolboy" }
}

pub fn Person.she(self) -> Str {
  if @is_woman { "she" } else { "he" }
}

pub fn Person.her(self) -> Str {
  if @is_woman { "her" } else { "his" }
}

pub fn kilos(tenths: Int) -> Int { (tenths + 5) / 10 }
pub fn exact_kilos(tenths: Int) -> Text { "{tenths / 10}.{tenths % 10}" }
