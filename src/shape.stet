// The towers that can be built, and the places in them.

pub type Width = Int where 2 <= it <= 4
pub type Height = Int where 5 <= it <= 9

// A trunk of equal storeys, and on it three storeys of children: two dosos, an acotxador and an
// enxaneta. A "3 de 8" has three people to a storey of the trunk, and eight storeys in all.
pub data Shape { width: Width, height: Height }

// Both count from 0, and storey 0 stands on the ground.
pub data Place { storey: Int, column: Int }

pub table Role | label: Str  | one: Str    | youngest: Int | oldest: Int {
  baix         | "baixos"    | "a baix"    | 18            | 99
  segon        | "segons"    | "a segon"   | 16            | 99
  terc         | "terços"    | "a terç"    | 13            | 99
  quart        | "quarts"    | "a quart"   | 11            | 99
  quint        | "quints"    | "a quint"   | 11            | 99
  sise         | "sisens"    | "a sisè"    | 11            | 99
  dos          | "dosos"     | "a dos"     | 7             | 15
  acotxador    | "acotxador" | "acotxador" | 6             | 12
  enxaneta     | "enxaneta"  | "enxaneta"  | 6             | 12
}

pub fn Role.suits(self, age: Int) -> Bool { @youngest <= age <= @oldest }

// The heaviest that someone is usually, in each storey of a tower of nine. A baix may be heavier.
pub table usual_kilos(role: Role) -> Int {
  :enxaneta  => 23
  :acotxador => 28
  :dos       => 38
  :sise      => 49
  :quint     => 57
  :quart     => 65
  :terc      => 73
  :segon     => 82
  :baix      => 90
}

// A tower is never taller than its pinya could catch.
pub table crowd_needed(height: Height) -> Int {
  5 => 30
  6 => 40
  7 => 70
  8 => 150
  9 => 210
}

// A slender tower is worth the most, and a broad one takes the most people.
pub fn Shape.points(self) -> Int {
  claim result >= 40

  by_height = [40, 100, 250, 600, 1500][@height - 5]
  by_height * [16, 10, 12][@width - 2] / 10
}

pub fn all() -> List<Shape> {
  claim every kind: Shape { result.count_of(kind) == 1 }

  var shapes = List<Shape>()
  for height in 5..=9 {
    for width in [3, 4, 2] { shapes.push(Shape { width, height }) }
  }

  shapes
}

pub fn Shape.name(self) -> Text { "{@width} de {@height}" }

pub fn Shape.trunk(self) -> Int { @height - 3 }

pub fn Shape.headcount(self) -> Int { @trunk() * @width + 4 }

pub fn Shape.people_on(self, storey: Int) -> Int {
  if storey < @trunk() { @width } else if storey == @trunk() { 2 } else { 1 }
}

pub fn Shape.role(self, storey: Int) -> Role {
  Role.all[if storey < @trunk() { storey } else { storey + 9 - @height }]
}

// How many people are up while only the lowest storeys are.
pub fn Shape.people_below(self, standing: Int) -> Int {
  require 0 <= standing <= @height

  if standing <= @trunk() { standing * @width } else { @headcount() - (@height - standing) }
}

// Places are numbered from the ground up.
pub fn Shape.place(self, index: Int) -> Place {
  require 0 <= index < @headcount()

  claim 0 <= result.storey < @height and 0 <= result.column < @people_on(result.storey)
  claim @index(result) == index

  if index < @trunk() * @width + 2 {
    Place { storey: index / @width, column: index % @width }
  } else {
    Place { storey: @height - (@headcount() - index), column: 0 }
  }
}

// Every place in the lowest storeys, from the ground up.
pub fn Shape.places_below(self, standing: Int) -> List<Place> {
  claim every place in result { place.storey < standing }
  claim every storey in 0..standing {
    every column in 0..@people_on(storey) {
      result.get(@index(Place { storey, column })) == Place { storey, column }
    }
  }

  List.filled_by(@people_below(standing), index => @place(index))
}

pub fn Shape.places(self) -> List<Place> { @places_below(@height) }

// The position of a place in `places`.
pub fn Shape.index(self, place: Place) -> Int {
  if place.storey <= @trunk() {
    place.storey * @width + place.column
  } else {
    @headcount() - (@height - place.storey)
  }
}

// The first and last columns of the storey below that someone has a foot on. In a tower of three,
// one of the dosos stands on a single column and the other straddles two, as in the real thing.
pub fn Shape.footing(self, place: Place) -> (Int, Int) {
  require place.storey >= 1

  if place.storey == @trunk() + 1 { return (0, 1) }
  if place.storey != @trunk() or @width == 2 { return (place.column, place.column) }
  if place.column == 0 { (0, @width - 3) } else { (@width - 2, @width - 1) }
}

// The positions of those whom a place stands on: the first, and the one after the last. There are
// none on the ground.
pub fn Shape.span_beneath(self, place: Place) -> (Int, Int) {
  if place.storey == 0 { return (0, 0) }
  (left, right) = @footing(place)
  first = @index(Place { storey: place.storey - 1, column: 0 })
  (first + left, first + right + 1)
}

test "places are numbered from the ground up" (shape: Shape) {
  expect shape.places().map(place => shape.index(place))
    == List.filled_by(shape.headcount(), at => at)
  expect shape.role(0) == :baix and shape.role(shape.height - 1) == :enxaneta
}

expect Shape { width: 3, height: 9 }.headcount() == 22
