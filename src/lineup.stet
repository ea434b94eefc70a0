// Who stands where in a tower.
import bytes { Bytes }
import ./club { Club, Id }
import ./loads { Row }
import ./person { Percent }
import ./shape { Place, Role, Shape }
import ./trust { Trust }

// `people` is in the order of `shape.places()`.
pub type Lineup { pub readonly shape: Shape, pub readonly people: List<Id> }
  // Every place is filled, and nobody is in two.
  claim @people.size == @shape.headcount()
  // allow(slow-guard): a tower has at most 28 people.
  claim every i in 0..@people.size {
    every j in 0..i { @people[i] != @people[j] }
  }

pub Lineup is Bytes

pub fn Lineup.of(shape: Shape, take people: List<Id>) -> Lineup? {
  claim if result is some(made) { made.shape == shape and made.people == old people }

  if people.size != shape.headcount() { return none }
  is_distinct = every i in 0..people.size {
    every j in 0..i { people[i] != people[j] }
  }

  if is_distinct { Lineup { shape, people } } else { none }
}

pub fn Lineup.at(self, place: Place) -> Id { @people[@shape.index(place)] }

pub fn Lineup.place_of(self, id: Id) -> Place? { @shape.places()[try @people.find(id)] }

pub fn Lineup.role_of(self, id: Id) -> Role? { @shape.role((try @place_of(id)).storey) }

pub fn Lineup.storey(self, storey: Int) -> [Id] {
  first = @shape.index(Place { storey, column: 0 })
  @people[first..first + @shape.people_on(storey)]
}

// Everyone below the dosos.
pub fn Lineup.trunk_people(self) -> [Id] { @people[..@shape.people_below(@shape.trunk())] }

// The one or two people whom someone stands on, or nobody for those on the ground.
pub fn Lineup.beneath(self, place: Place) -> [Id] {
  (first, end) = @shape.span_beneath(place)
  @people[first..end]
}

// Puts someone in a place. If they were in the tower already, the two change places.
pub fn Lineup.put(edit self, index: Int, id: Id) {
  require 0 <= index < @people.size

  claim @people[index] == id

  if @people.find(id) is some(from) { @people.swap(index, from) } else { @people[index] = id }
}

// The same tower with only the lowest storeys of its trunk, and the same children on top.
pub fn Lineup.shortened(self, trunk: Int) -> Lineup {
  require 2 <= trunk <= @shape.trunk()

  people = @people[..trunk * @shape.width] + @people[@people.size - 4..]
  Lineup.of(Shape { ..@shape, height: trunk + 3 }, people)
    else panic("a part of a lineup is one too")
}

// What everyone in the lowest storeys weighs.
pub fn Lineup.weights(self, club: Club, standing: Int) -> List<Row> {
  require 0 <= standing <= @shape.height

  claim result.size == standing and loads.fits(@shape, result)
  claim every storey in 0..standing {
    every column in 0..@shape.people_on(storey) {
      result[storey][column] == club.people.get(Int(@at(Place { storey, column })))?.weight()
    }
  }

  loads.by_storey(@shape, standing, at => club.people[@people[at]].weight())
}

// Every two who stood one on the other in the lowest storeys have gained this much trust, up
// to 100.
pub spec fn Lineup.has_gained(self, before: Trust, now: Trust, standing: Int, amount: Int) -> Bool {
  every place in @shape.places_below(standing) {
    every below in @beneath(place) {
      now.between(@at(place), below) >= min(before.between(@at(place), below) + amount, 100)
    }
  }
}

// Adds to the trust of every joint in the lowest storeys.
pub fn Lineup.build_trust(self, edit club: Club, standing: Int, amount: Percent) {
  claim club.trust.keeps(old club.trust)
  claim @has_gained(old club.trust, club.trust, standing, amount)

  for place in @shape.places_below(standing) {
    for below in @beneath(place) { club.trust.build(@at(place), below, amount) }
  }
}
