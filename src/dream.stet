// A tower that's planned for a year ahead, and who's to stand where in it. In this module and those
// that use it, `club` is the club today, and `then` is the club as it's foreseen in the dream's
// year.
import bytes { Bytes }
import ./club { Club, Id }
import ./lineup { Lineup }
import ./loads { Row }
import ./page { Page, Refusal }
import ./person { Person }
import ./planner
import ./safety
import ./shape { Place, Role, Shape }
import ./winter
import ./wobble

// `people` is in the order of `shape.places()`, with none for a vacant place.
pub type Dream { pub readonly shape: Shape, pub readonly year: Int, pub readonly people: List<Id?> }
  claim @people.size == @shape.headcount()
  // Nobody has two places.
  // allow(slow-guard): a tower has at most 28 people.
  claim every i in 0..@people.size {
    every j in 0..i { @people[i] is none or @people[i] != @people[j] }
  }

pub Dream is Bytes

// Everyone will be the right age for their place.
pub spec fn Dream.has_right_ages(self, club: Club) -> Bool {
  every at, holder in @people {
    if holder is some(id) {
      role = @shape.role(@shape.place(at).storey)
      club.people.get(Int(id)) is some(one)
        and role.youngest <= one.age + @year - club.year <= role.oldest
    }
  }
}

// It's the same tower, and everyone in it has the place that they had before.
pub spec fn Dream.gives_no_new_place(self, before: Dream) -> Bool {
  @shape == before.shape
    and every at, holder in @people { holder is none or holder == before.people[at] }
}

// Every place starts vacant.
pub fn Dream.new(club: Club, shape: Shape, year: Int) -> Dream {
  club.check_is_ahead(year)
  Dream { shape, year, people: List.filled(shape.headcount(), none) }
}

pub fn Dream.foresee(self, club: Club) -> Club { winter.foresee(club, @year) }

pub fn Dream.role(self, at: Int) -> Role { @shape.role(@shape.place(at).storey) }

// The positions of those whom a place stands on.
pub fn Dream.beneath(self, at: Int) -> List<Int> {
  (first, end) = @shape.span_beneath(@shape.place(at))
  List.filled_by(end - first, foot => first + foot)
}

// Each two who'll stand one on the other, as (upper, lower), from the top down.
pub fn Dream.joints(self) -> List<(Id, Id)> {
  var joints = List<(Id, Id)>()
  for at, holder in reverse @people {
    upper = holder else continue
    for below in @beneath(at) {
      if @people[below] is some(lower) { joints.push((upper, lower)) }
    }
  }

  joints
}

fn Dream.age_then(self, club: Club, id: Id) -> Int { club.people[id].age + @year - club.year }

// Members, students who'll be home and babies who'll have joined, if they'll be 52 or under.
spec fn will_be_climbing(club: Club, id: Id, year: Int) -> Bool {
  one = club.people.get(Int(id)) else return false
  age = one.age + year - club.year
  age <= 52
    and (one.standing == :member
      or (one.standing == :student and age >= 21)
      or (one.standing == :baby and age >= 6))
}

fn Dream.can_count_on(self, club: Club, id: Id) -> Bool {
  claim result == will_be_climbing(club, id, @year)

  age = @age_then(club, id)
  age <= winter.oldest_sure_to_stay and winter.will_be_member(club.people[id].standing, age)
}

// Whether someone could be given a place.
pub fn Dream.suits(self, club: Club, id: Id, at: Int) -> Bool {
  @can_count_on(club, id) and @role(at).suits(@age_then(club, id))
}

// Gives a place to someone who has none. Whoever was there drops out.
pub fn Dream.fill(edit self, id: Id, at: Int) {
  proved require 0 <= at < @people.size, not @people.has(id)

  @people[at] = id
}

// Puts someone in a place, which the player numbers from 1 at the top. Whoever was there takes
// their old place, if they had one and it suits, and otherwise drops out.
pub fn Dream.cast(edit self, club: Club, id: Id, number: Int) {
  claim if (old self).has_right_ages(club) { @has_right_ages(club) }
  claim if succeeds { @people[@people.size - number] == id } else { self == old self }

  if not 1 <= number <= @people.size {
    fail Refusal { why: "Choose a place from 1 to {@people.size}." }
  }

  if not @can_count_on(club, id) {
    fail Refusal { why: "{club.name(id)} won't be climbing with you in year {@year}." }
  }

  at = @people.size - number
  (role, age) = (@role(at), @age_then(club, id))
  if not role.suits(age) {
    fail Refusal { why: "{club.name(id)} will be {age}, and {safety.age_limit(role, age)}." }
  }

  from = @people.find(id) else return @fill(id, at)
  @people.swap(at, from)
  if @people[from] is some(moved) and not @suits(club, moved, from) { @people[from] = none }
}

// Anyone who can't be counted on in the new year, or would be the wrong age for their place, leaves
// a vacancy. Nobody else moves.
pub fn Dream.move_to(edit self, club: Club, year: Int, edit out: Page) {
  claim succeeds == (club.year <= year <= 30)
  claim if succeeds { @year == year and @has_right_ages(club) } else { self == old self }
  claim @gives_no_new_place(old self)
  claim if succeeds {
    every at, holder in old @people {
      if holder is some(id) {
        role = @shape.role(@shape.place(at).storey)
        age = club.people[id].age + year - club.year
        (@people[at] == id)
          == (will_be_climbing(club, id, year) and role.youngest <= age <= role.oldest)
      }
    }
  }

  club.check_is_ahead(year)
  @year = year
  lost = @vacate_unless((moved, id, at) => moved.suits(club, id, at))
  if not lost.is_empty() { out.say(news_of_loss(club, lost), :uneasy) }
}

// Empties the place of each person who can't stay in it. Returns them, from the top down.
fn Dream.vacate_unless(edit self, can_stay: fn(Dream, Id, Int) -> Bool) -> List<Id> {
  var lost = List<Id>()
  for at in reverse 0..@people.size {
    if @people[at] is some(id) and not can_stay(self, id, at) {
      @people[at] = none
      lost.push(id)
    }
  }

  lost
}

fn news_of_loss(club: Club, lost: [Id]) -> Text { "The dream has lost {club.names(lost)}." }

// Anyone who can no longer be counted on leaves a vacancy, and nobody else moves.
pub fn Dream.pass_winter(edit self, club: Club, edit out: Page) {
  claim @shape == old @shape and @year == old @year
  claim every at, holder in old @people {
    @people[at]
      == if holder is some(id) and will_be_climbing(club, id, @year) { holder } else { none }
  }

  lost = @vacate_unless((kept, id, _) => kept.can_count_on(club, id))
  if not lost.is_empty() { out.bullet(news_of_loss(club, lost), :uneasy) }

  if @year == club.year {
    out.bullet("This is the year of your dream. `plan dream` chalks it up.", :good)
  }
}

// Each member who's the right age today takes their place, and the planner fills the rest.
pub fn Dream.lineup_today(self, club: Club) -> Lineup {
  claim if succeeds { result.shape == @shape }
  claim if succeeds {
    every at, holder in @people {
      if holder is some(id)
          and club.people.get(Int(id)) is some(one)
          and one.standing == :member
          and @role(at).suits(one.age) {
        result.people[at] == id
      }
    }
  }

  planner.propose_around(club, @shape, List.filled_by(@people.size, at => @holder_today(club, at)))
}

fn Dream.holder_today(self, club: Club, at: Int) -> Id? {
  id = try @people[at]
  one = club.people[id]
  if one.standing == :member and @role(at).suits(one.age) { id } else { none }
}

// In tenths of a kilo, as are loads.
pub fn Dream.weight(self, then: Club, at: Int) -> Int {
  if @people[at] is some(id) { then.people[id].weight() } else { 10 * shape.usual_kilos(@role(at)) }
}

// What each place carries.
pub fn Dream.loads(self, then: Club) -> List<Int> {
  claim result.size == @people.size
  claim every at, load in result {
    load
      == loads.true_load(@shape, @weights(then), @shape.place(at).storey, @shape.place(at).column)
  }

  carried = loads.carried(@shape, @weights(then))
  @shape.places().map(place => carried[place.storey][place.column])
}

fn Dream.weights(self, then: Club) -> List<Row> {
  claim result.size == @shape.height and loads.fits(@shape, result)
  claim every storey in 0..@shape.height {
    every column in 0..@shape.people_on(storey) {
      if @people[@shape.index(Place { storey, column })] is some(id) {
        result[storey][column] == then.people.get(Int(id))?.weight()
      }
    }
  }

  loads.by_storey(@shape, @shape.height, at => @weight(then, at))
}

// What someone would be good for in a place, with the smallest pinya that the tower allows.
pub fn Dream.capacity(self, one: Person, at: Int) -> Int {
  wobble.capacity(one, @shape.place(at).storey, shape.crowd_needed(@shape.height))
}
