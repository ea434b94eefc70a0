// How much each person in a tower wobbles, and why. A tower has no wobble but its people's.
import ./club { Club, Id }
import ./lineup { Lineup }
import ./loads { Row }
import ./person { Percent, Person }
import ./shape { Place, Shape }

pub type Cause = strain | sway | strangers | top_heavy | feud | nerves | rain | tiredness

pub data Wobble {
  standing: Int,  // how many storeys are up
  load: Int,      // what they carry
  capacity: Int,  // what they could carry there, with the pinya's help
  strain: Int,
  sway: Int,
  strangers: Int,
  top_heavy: Int,
  feud: Int,
  nerves: Int,
  rain: Int,
  tiredness: Int,
}

// A moment in a tower's life: how many storeys are up, and whether it's on its way down.
pub data Stage { standing: Int, is_descending: Bool = false }

// Up to this much wobble, a person is solid and can't slip.
pub const solid = 20

pub fn Wobble.total(self) -> Int {
  @strain + @sway + @strangers + @top_heavy + @feud + @nerves + @rain + @tiredness
}

// The reasons that the player is given, the largest first.
pub fn Wobble.causes(self) -> List<(Cause, Int)> {
  // They account for all of the wobble.
  claim result.sum(part => part.1) == @total()

  var parts: List<(Cause, Int)> = [
    (:strain, @strain),
    (:sway, @sway),
    (:strangers, @strangers),
    (:top_heavy, @top_heavy),
    (:feud, @feud),
    (:nerves, @nerves),
    (:rain, @rain),
    (:tiredness, @tiredness),
  ]

  prove parts.sum(part => part.1) == @total()
  parts.retain(part => part.1 != 0)
  parts.sort_by(part => -part.1)
  parts
}

// The chance, in a million, that someone slips during one stage.
pub fn slip_chance(wobble: Int) -> Int {
  claim 0 <= result < 1_000_000
  claim (result == 0) == (wobble <= solid)

  if wobble <= solid { return 0 }
  excess = min(wobble - solid, 80)
  excess * excess * excess
}

// Everyone throws this die as they take their place. Temper multiplies it.
pub const nerve_die = [0, 0, 0, 1, 1, 2, 2, 3, 4, 8]

pub fn usual_nerves(one: Person) -> Int { 2 * one.temper.jitters }

// The pinya props up the lowest storeys. A big one puts a second ring, the folre, on its shoulders.
pub fn capacity(one: Person, storey: Int, crowd: Int) -> Int {
  hands = min(crowd, 260)
  help = match storey {
    0 => 40 + hands / 6
    1 => 10 + hands / 7
    2 => max(hands - 120, 0) / 6
    else => 0
  }

  one.strength() * (100 + help) / 100
}

// The higher the tower and the place, the more balance it takes.
pub fn balance_needed(width: Int, standing: Int, storey: Int) -> Int {
  max(10 * (standing - 4) + 3 * storey + (if width == 2 { 26 } else { 0 }), 0)
}

// The wobble at a joint between strangers, by how many storeys are up.
const looseness = [0, 0, 0, 0, 0, 5, 12, 22, 37, 46]

// The wobble at a joint. The children weigh too little to shake theirs as much, and a slender
// trunk has no third column to lean on.
pub fn joint(built: Shape, standing: Int, storey: Int, trust: Percent) -> Int {
  tenths = if storey >= built.trunk() { 6 } else if built.width == 2 { 13 } else { 10 }
  looseness[standing] * tenths * (100 - trust) / 1000
}

pub proof fn trust_only_steadies(
  built: Shape,
  standing: Int,
  storey: Int,
  less: Percent,
  more: Percent,
) {
  require 1 <= standing <= 9, less <= more

  claim joint(built, standing, storey, more) <= joint(built, standing, storey, less)

  claim joint(built, standing, storey, 100) == 0
}

// Those whom someone is feuding with, among the people who are up.
pub fn enemies(club: Club, tower: Lineup, id: Id, standing: Int) -> List<Id> {
  club.feuds.filter_map(feud => feud.enemy_of(id)).filter(enemy => {
    tower.place_of(enemy) is some(place) and place.storey < standing
  })
}

fn bad_blood(club: Club, tower: Lineup, place: Place, standing: Int) -> Int {
  enemies(club, tower, tower.at(place), standing).sum(enemy => {
    is_in_earshot =
      tower.place_of(enemy) is some(theirs) and (theirs.storey - place.storey).abs() <= 1
    if is_in_earshot { 18 } else { 8 }
  })
}

// There's a state for everyone who's up, and each is under their true share of these weights.
pub spec fn have_true_loads(states: [Wobble], built: Shape, weights: [Row]) -> Bool {
  weights.size <= built.height
    and states.size == built.people_below(weights.size)
    and every at, state in states {
      state.load == loads.true_load(built, weights, built.place(at).storey, built.place(at).column)
    }
}

// The wobble of everyone who's up, in the lineup's order, before the nerve die is thrown.
pub fn wobbles(club: Club, tower: Lineup, stage: Stage, is_raining: Bool) -> List<Wobble> {
  claim have_true_loads(result, tower.shape, tower.weights(club, stage.standing))

  carried = loads.carried(tower.shape, tower.weights(club, stage.standing))
  tower.shape.places_below(stage.standing).map(place => {
    id = tower.at(place)
    one = club.people[id]
    load = carried[place.storey][place.column]
    can_carry = capacity(one, place.storey, club.crowd)
    below = tower.beneath(place)
    feet = max(below.size, 1)
    Wobble {
      standing: stage.standing,
      load,
      capacity: can_carry,
      strain: max(load * 100 / can_carry - 75, 0) * 4 / 5,
      sway: max(balance_needed(tower.shape.width, stage.standing, place.storey) - one.balance, 0)
        * 3 / 5,
      strangers: below.sum(
        other => joint(tower.shape, stage.standing, place.storey, club.trust.between(id, other))
      ) / feet,
      top_heavy: below.sum(other => max(one.weight() - club.people[other].weight(), 0)) / feet / 6,
      feud: bad_blood(club, tower, place, stage.standing),
      nerves: if one.is_shaken { 6 } else { 0 },
      rain: if is_raining { 3 + place.storey } else { 0 },
      tiredness: if stage.is_descending { 4 } else { 0 },
    }
  })
}

// The same once every storey is up, which is how a tower is planned and judged.
pub fn at_full_height(club: Club, tower: Lineup, is_raining: Bool = false) -> List<Wobble> {
  claim have_true_loads(result, tower.shape, tower.weights(club, tower.shape.height))

  wobbles(club, tower, Stage { standing: tower.shape.height }, is_raining)
}

// The stages that are left once `standing` storeys are up: to the top, and all the way down.
pub fn stages_after(standing: Int, height: Int) -> List<Stage> {
  var stages = List<Stage>()
  for up in standing + 1..=height { stages.push(Stage { standing: up }) }
  for down in reverse 2..height + 1 { stages.push(Stage { standing: down, is_descending: true }) }
  stages
}

// The chance of crowning the tower and getting it down. `nerves` are those of the people who are
// up already. Each person slips independently, so the chance is a product over people.
pub fn odds(
  club: Club,
  tower: Lineup,
  is_raining: Bool,
  standing: Int = 1,  // The baixos can't fall until someone is on them.
  nerves: [Int] = [],
) -> F64 {
  ahead =
    stages_after(standing, tower.shape.height).map(stage => wobbles(club, tower, stage, is_raining))
  var chance = 1.0
  for at, id in tower.people {
    totals = ahead.filter_map(stage => stage.get(at)?.total())
    chance *= if at < nerves.size {
      chance_to_hold(totals, nerves[at])
    } else {
      jitters = club.people[id].temper.jitters
      nerve_die.sum(face => chance_to_hold(totals, face * jitters)) / F64(nerve_die.size)
    }
  }

  chance
}

fn chance_to_hold(totals: [Int], nerves: Int) -> F64 {
  var chance = 1.0
  for total in totals {
    chance *= 1.0 - F64(slip_chance(total + nerves)) / 1_000_000.0
  }

  chance
}
