// The club and everyone around it.
import bytes { Bytes }
import random { Rng }
import ./names
import ./page { Refusal, listed }
import ./person { Age, Frame, Person, Standing, Temper }
import ./trust { Trust }

pub const town = "Vilamenuda"
pub const last_year = 30

pub type Id = index of Club.people
pub Id is Bytes

pub data Feud { one: Id, other: Id, over: Text }

pub fn Feud.enemy_of(self, id: Id) -> Id? {
  if id == @one { @other } else if id == @other { @one } else { none }
}

pub data Club {
  year: Int = 1,
  people: List<Person> = [],  // Nobody is ever removed, so an Id is good for life.
  crowd: Int = 75,            // the neighbours who press in around the base, as the pinya
  trust: Trust = Trust.new(),
  feuds: List<Feud> = [],
  courting: (Id, Id)? = none,  // the couple who'll marry this winter
}

// The founding members, apart from those with stories of their own.
const founders: [Age] = [
  7, 8, 9, 11, 12, 13, 15, 16, 17, 19, 21, 23, 25, 28, 30, 33, 36, 39, 42, 45, 48, 51,
]

// The child whose growing up the game follows.
pub fn Club.star(self) -> Id { Id.at(@people, 0) }

pub fn found(edit rng: Rng) -> Club {
  var club = Club {}
  club.people.push(Person {
    name: "Laia",
    family: "Roig",
    trade: "blacksmith",
    is_woman: true,
    age: 6,
    frame: 770,
    sinew: 125,
    balance: 70,
    temper: :calm,
  })

  for age in founders {
    id = club.add_stranger(edit rng, age, :member)
    club.people[id].balance = rng.between(25, 45)
  }

  club
}

pub fn pick(edit rng: Rng, choices: [Text]) -> Text { choices[rng.below(choices.size)] }

pub fn Club.add_stranger(edit self, edit rng: Rng, age: Age, standing: Standing) -> Id {
  is_woman = rng.chance(0.5)
  frame: Frame = if is_woman { rng.between(480, 720) } else { rng.between(600, 880) }
  @people.push(Person {
    name: @unused_name(edit rng, is_woman),
    family: pick(edit rng, names.families),
    trade: pick(edit rng, names.trades),
    is_woman,
    age,
    frame,
    sinew: rng.between(85, 115),
    balance: rng.between(12, 32),
    temper: Temper.all[rng.below(Temper.all.size)],
    standing,
    last_placed: @year - 1,
  })

  Id.at(@people, @people.size - 1)
}

pub fn Club.enrol(edit self, id: Id) {
  @people[id].standing = :member
  @people[id].last_placed = @year - 1
}

// The player calls people by their first names, so no two who are about may share one. Nor does
// anyone take the name of someone who's trusted or courted, and so may yet turn up in a story.
fn Club.unused_name(self, edit rng: Rng, is_woman: Bool) -> Text {
  var remembered = @trust.people()
  if @courting is some((one, other)) { remembered.extend([one, other]) }
  remembered.extend(@ids().filter(id => @people[id].standing != :gone))
  taken = Set.of(remembered.map(id => @name(id)))
  choices = if is_woman { names.women } else { names.men }
  free = choices.filter(name => not taken.has(name))
  if free.is_empty() {
    "{pick(edit rng, choices).first_bytes(5)}{@people.size}"
  } else {
    pick(edit rng, free)
  }
}

// These are the families who come whatever happens.
const faithful = 45

pub fn Club.lose_crowd(edit self, count: Int) { @crowd = max(@crowd - count, faithful) }

pub fn Club.years_left(self) -> Int { last_year - @year }

// The game ends with the last year's festival.
pub fn Club.has_winter_ahead(self) -> Bool { @year < last_year }

// Everyone is as much older as the years that have passed.
pub spec fn Club.keeps_time(self, before: Club) -> Bool {
  before.people.size <= @people.size
    and every at, was in before.people { @people[at].age - was.age == @year - before.year }
}

// So many winters have changed everyone's body, and nothing else has, barring a growth spurt.
pub spec fn Club.has_only_aged(self, before: Club, years: Int) -> Bool {
  before.people.size <= @people.size and every at, was in before.people {
    @people[at].spurts > was.spurts or @people[at].has_only_aged(was, years)
  }
}

// This year counts as one that's still to come.
pub fn Club.check_is_ahead(self, year: Int) {
  if not @year <= year <= last_year {
    fail Refusal { why: "Choose a year from {@year} to {last_year}." }
  }
}

pub fn Club.ids(self) -> List<Id> { List.filled_by(@people.size, at => Id.at(@people, at)) }

pub fn Club.with_standing(self, standing: Standing) -> List<Id> {
  @ids().filter(id => @people[id].standing == standing)
}

pub fn Club.members(self) -> List<Id> { @with_standing(:member) }

fn Club.check_member(self, id: Id) {
  if @people[id].standing != :member {
    fail Refusal { why: "{@name(id)} isn't climbing with you just now." }
  }
}

pub fn Club.check_two_members(self, one: Id, other: Id) {
  if one == other { fail Refusal { why: "That takes two different people." } }
  @check_member(one)
  @check_member(other)
}

pub fn Club.name(self, id: Id) -> Text { @people[id].name }

pub fn Club.names(self, ids: [Id]) -> Text { listed(ids.map(id => @name(id))) }

// Finds someone who's about by their first name, or by a start of it that's nobody's whole name.
pub fn Club.find(self, typed: Str) -> Id {
  // Somebody's whole first name never means a person with a different name.
  claim if succeeds and @people.any(one => names.key(one.name) == names.key(typed)) {
    names.key(@people[result].name) == names.key(typed)
  }

  // Whoever is about can be called by their whole name, and nobody who has gone is ever found.
  claim if @people.any(one => one.standing != :gone and names.key(one.name) == names.key(typed)) {
    succeeds
  }

  claim if succeeds { @people[result].standing != :gone }

  wanted = names.key(typed)
  matches = @ids().filter(id => {
    @people[id].standing != :gone and names.key(@people[id].name).starts_with(wanted)
  })

  if matches.first_where(id => names.key(@people[id].name) == wanted) is some(exact) {
    return exact
  }

  if @people.first_where(one => names.key(one.name) == wanted) is some(departed) {
    fail Refusal { why: "{departed.name} isn't about any more. `club` lists everyone." }
  }

  match matches {
    [] => fail Refusal { why: "Nobody here goes by that name. `club` lists everyone." }
    [only] => only
    else => fail Refusal { why: "That could be {@names(matches)}. Type a little more." }
  }
}
