// The day of the festa major: three rounds in the square.
import random { Rng }
import ./climb { Climb, Outcome }
import ./club { Club }
import ./lineup { Lineup }
import ./page { Refusal }
import ./person { Debut, Person }
import ./shape { Shape }

pub const rounds = 3

pub data Attempt { shape: Shape, outcome: Outcome }

pub data Day {
  is_raining: Bool,
  round: Int = 1,
  may_retry: Bool = true,  // A tower that's called down may be followed by one more in its round.
  attempts: List<Attempt> = [],
  rivals: List<Attempt> = [],  // They go first in each round.
}

// The points that the two clubs took from one festival.
pub data Season { ours: Int, theirs: Int }

pub fn Season.is_won(self) -> Bool { @ours > @theirs }

pub fn Day.new(edit rng: Rng) -> Day { Day { is_raining: rng.chance(0.2) } }

pub fn Day.is_over(self) -> Bool { @round > rounds }

pub fn Day.has_completed(self, wanted: Shape) -> Bool {
  @attempts.has(Attempt { shape: wanted, outcome: :safely_down })
}

pub fn Day.check_is_new(self, wanted: Shape) {
  if @has_completed(wanted) {
    fail Refusal {
      why: "You've done the {wanted.name()} today, and a tower only counts once. `towers` lists the others.",
    }
  }
}

// The tower that `top` would make of this one, if it's a choice that's still open today.
pub fn Day.lower_tower(self, attempt: Climb) -> Lineup? {
  lower = try attempt.lower_tower()
  if @has_completed(lower.shape) { none } else { lower }
}

// What one kind of tower has earned: it all if one came safely down, half if one was only crowned.
pub spec fn earned(attempts: [Attempt], kind: Shape) -> Int {
  if attempts.has(Attempt { shape: kind, outcome: :safely_down }) {
    kind.points()
  } else if attempts.has(Attempt { shape: kind, outcome: :fell_after_crowning }) {
    kind.points() / 2
  } else {
    0
  }
}

// Each kind of tower counts once, for its best attempt.
pub fn score(attempts: [Attempt]) -> Int {
  claim result == shape.all().sum(kind => earned(attempts, kind))

  shape.all().sum(kind => best_worth(attempts, kind))
}

fn best_worth(attempts: [Attempt], kind: Shape) -> Int {
  claim result == earned(attempts, kind)

  attempts.filter(each => each.shape == kind).map(each => climb.worth(kind, each.outcome)).max()
    else 0
}

// What an attempt that ended this way would add to the day's tally.
pub fn Day.gain(self, kind: Shape, outcome: Outcome) -> Int {
  score(@attempts + [Attempt { shape: kind, outcome }]) - score(@attempts)
}

pub fn Day.record(edit self, attempt: Attempt) {
  claim @attempts == old @attempts + [attempt]

  @attempts.push(attempt)
  if attempt.outcome == :called_down and @may_retry { @may_retry = false } else { @next_round() }
}

fn Day.next_round(edit self) {
  @round += 1
  @may_retry = true
}

// Gives up a round in the hope that the rain will stop.
pub fn Day.shelter(edit self, edit rng: Rng) {
  if not @is_raining { fail Refusal { why: "There isn't a cloud to wait for." } }
  @is_raining = rng.chance(0.15)
  @next_round()
}

// They may be shaken, and more experienced. Their bodies and their lives are as they were.
pub spec fn are_unharmed(before: [Person], after: [Person]) -> Bool {
  after.size == before.size and every at, now in after {
    now.balance >= before[at].balance
      and now == Person {
        ..before[at],
        balance: now.balance,
        is_shaken: now.is_shaken,
        last_placed: now.last_placed,
        journey: now.journey,
      }
  }
}

// What an attempt does to the club. `reached` is how many storeys went up.
pub fn take_to_heart(edit club: Club, tower: Lineup, reached: Int, outcome: Outcome) {
  claim club.trust.keeps(old club.trust)

  // Standing on someone at a festival always counts, and most of all if it ends well.
  claim tower.has_gained(
    old club.trust,
    club.trust,
    reached,
    if outcome == :safely_down { 2 } else { 1 },
  )

  // Nobody comes to harm or falls out, whatever happened.
  claim are_unharmed(old club.people, club.people) and club.feuds == old club.feuds

  tower.build_trust(edit club, reached, if outcome == :safely_down { 2 } else { 1 })
  has_fallen = outcome is :fell | :fell_after_crowning
  was_crowned = outcome is :safely_down | :fell_after_crowning
  for storey in 0..reached {
    invariant are_unharmed(old club.people, club.people)

    role = tower.shape.role(storey)
    for id in tower.storey(storey) {
      edit one = club.people[id]
      one.practise(1)
      one.last_placed = club.year
      if was_crowned and not one.has_been(role) {
        one.journey.push(Debut { role, year: club.year })
      }

      if has_fallen { one.is_shaken = true }
    }
  }

  if has_fallen { club.lose_crowd(club.crowd / 20) }
  if outcome == :safely_down { club.crowd += tower.shape.height - 5 }
}
