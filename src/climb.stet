// One attempt at a tower, from its first storey until everyone is back on the ground.
import bytes { Bytes }
import random { Rng }
import ./club { Club, Id }
import ./lineup { Lineup }
import ./page { Refusal }
import ./safety
import ./shape { Shape }
import ./wobble { Stage, Wobble }

// Who gave way, by position in the lineup, and the state that they were in.
pub type Slip { pub readonly at: Int, pub readonly state: Wobble }
  // A tower only falls through someone who was trembling. The sum is written out because a saved
  // Slip is tested against it as it's read, where `total` could overflow.
  claim @state.strain
      + @state.sway
      + @state.strangers
      + @state.top_heavy
      + @state.feud
      + @state.nerves
      + @state.rain
      + @state.tiredness
    > wobble.solid

pub Slip is Bytes

pub table Outcome     | word: Str {
  safely_down         | "safely down"
  fell_after_crowning | "crowned, then fell"
  fell                | "fell"
  called_down         | "called down"
}

pub fn worth(wanted: Shape, outcome: Outcome) -> Int {
  // A tower counts fully only once it's safely down, and not at all unless it was crowned.
  claim (result == wanted.points()) == (outcome == :safely_down)
  claim (result == 0) == (outcome is :fell | :called_down)
  claim 0 <= result <= wanted.points()

  match outcome {
    :safely_down => wanted.points()
    :fell_after_crowning => wanted.points() / 2
    :fell | :called_down => 0
  }
}

pub type Climb {
  pub readonly tower: Lineup,
  is_raining: Bool,
  pub readonly standing: Int = 0,
  pub readonly is_crowned: Bool = false,
  pub readonly slip: Slip? = none,
  pub readonly has_steadied: Bool = false,
  nerves: List<Int> = [],  // of those who have taken their places
}
  // A fall can't be taken back, and nor can the enxaneta's wave.
  claim every method {
    if old @slip is not none { @slip is not none }
  }
  claim every method {
    if old @is_crowned { @is_crowned }
  }

pub Climb is Bytes

// Sets the baixos on the ground, where they can't fall.
pub fn Climb.new(club: Club, tower: Lineup, is_raining: Bool, edit rng: Rng) -> Climb {
  claim if succeeds {
    safety.check(club, tower) returned _ and result.tower == tower
  }

  claim if fails { safety.check failed _ }
  claim if succeeds { result.outcome() is none and not result.is_crowned }

  safety.check(club, tower)
  Climb { tower, is_raining, standing: 1, nerves: throw_nerves(club, tower.storey(0), edit rng) }
}

fn throw_nerves(club: Club, ids: [Id], edit rng: Rng) -> List<Int> {
  ids.map(id => wobble.nerve_die[rng.below(wobble.nerve_die.size)] * club.people[id].temper.jitters)
}

// How it ended, or none while it still stands.
pub fn Climb.outcome(self) -> Outcome? {
  claim (result == :safely_down) == (@is_crowned and @standing == 0 and @slip is none)
  claim (result == :fell_after_crowning) == (@is_crowned and @slip is not none)

  if @slip is not none {
    return if @is_crowned { :fell_after_crowning } else { :fell }
  }

  if @standing != 0 { return none }
  if @is_crowned { :safely_down } else { :called_down }
}

// The wobble of everyone who's up, as it is now.
pub fn Climb.states(self, club: Club, is_descending: Bool = false) -> List<Wobble> {
  claim wobble.have_true_loads(result, @tower.shape, @tower.weights(club, @standing))

  var states =
    wobble.wobbles(club, @tower, Stage { standing: @standing, is_descending }, @is_raining)
  for at, edit state in states { state.nerves += @nerves[at] }
  states
}

fn who_slips(states: [Wobble], edit rng: Rng) -> Slip? {
  claim if result is some(slip) { states.get(slip.at) == slip.state }

  for at, state in states {
    if rng.below(1_000_000) < wobble.slip_chance(state.total()) { return Slip { at, state } }
  }

  none
}

// Sends up the next storey. The tower is crowned if that's the enxaneta, and everyone holds.
pub fn Climb.rise(edit self, club: Club, edit rng: Rng) {
  require @outcome() is none, not @is_crowned, @standing < @tower.shape.height

  claim @standing == old @standing + 1
  claim @is_crowned == (@standing == @tower.shape.height and @slip is none)
  claim if @slip is some(slip) {
    last Climb.states returned states and states.get(slip.at) == slip.state
  }

  @nerves.append(throw_nerves(club, @tower.storey(@standing), edit rng))
  @standing += 1
  @slip = who_slips(@states(club), edit rng)
  @is_crowned = @standing == @tower.shape.height and @slip is none
}

// Brings down the top storey of a crowned tower, unless someone slips first.
pub fn Climb.lower(edit self, club: Club, edit rng: Rng) {
  require @outcome() is none, @is_crowned

  claim @standing == if @slip is none { old @standing - 1 } else { old @standing }
  claim if @slip is some(slip) {
    last Climb.states returned states and states.get(slip.at) == slip.state
  }

  if @standing > 1 { @slip = who_slips(@states(club, true), edit rng) }
  if @slip is none { @standing -= 1 }
}

pub fn Climb.call_down(edit self) {
  require @outcome() is none, not @is_crowned

  // It's always safe.
  claim @outcome() == :called_down

  @standing = 0
}

// The lower tower that this would be if the children went up now, if that's a choice.
pub fn Climb.lower_tower(self) -> Lineup? {
  if 2 <= @standing < @tower.shape.trunk() and not @is_crowned {
    @tower.shortened(@standing)
  } else {
    none
  }
}

// Gives up the rest of the trunk, so that the dosos are the next to climb.
pub fn Climb.settle_for_less(edit self) {
  @tower = @lower_tower() else fail Refusal {
    why: if @standing < 2 {
      "It needs two storeys before the children can go up."
    } else {
      "The trunk is complete already."
    },
  }
}

// A word from the ground takes away the nerves that someone brought with them.
pub fn Climb.steady(edit self, id: Id) {
  if @has_steadied {
    fail Refusal { why: "One quiet word is all that a tower can hear." }
  }

  at = @tower.people[..@nerves.size].find(id) else fail Refusal { why: "They aren't up there." }
  if @nerves[at] == 0 {
    fail Refusal { why: "They're as calm as they can be today. Save your breath." }
  }

  @nerves[at] = 0
  @has_steadied = true
}

// The chance from here of getting a tower safely down: this one, or its `lower_tower`.
pub fn Climb.odds(self, club: Club, goal: Lineup) -> F64 {
  wobble.odds(club, goal, @is_raining, @standing, @nerves)
}
