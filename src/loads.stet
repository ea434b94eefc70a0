// Who carries how much.
import ./shape { Place, Shape }

// A weight for each column of a storey, and 0 where nobody stands.
pub type Row = [Int; 4]

spec fn total(row: Row) -> Int { row[0] + row[1] + row[2] + row[3] }

spec fn is_empty_from(row: Row, count: Int) -> Bool {
  (count > 1 or row[1] == 0) and (count > 2 or row[2] == 0) and (count > 3 or row[3] == 0)
}

// What comes down through one person's feet on a column of the storey below: half through each
// foot, and any odd tenth of a kilo through the left. It's nothing if nobody stands there.
spec fn through_feet(shape: Shape, storey: Int, from: Int, pressing: Int, onto: Int) -> Int {
  if not 1 <= storey < shape.height or not 0 <= from < shape.people_on(storey) { return 0 }
  (left, right) = shape.footing(Place { storey, column: from })
  (if onto == left { pressing - pressing / 2 } else { 0 })
    + (if onto == right { pressing / 2 } else { 0 })
}

// A person's true share: from each of those who stand on them, what they weigh and what they carry.
pub spec fn true_load(shape: Shape, weights: [Row], storey: Int, column: Int) -> Int {
  decreases weights.size - storey

  above = storey + 1
  if not 0 < above < weights.size { return 0 }
  [a, b, c, d] = weights[above]
  through_feet(shape, above, 0, a + true_load(shape, weights, above, 0), column)
    + through_feet(shape, above, 1, b + true_load(shape, weights, above, 1), column)
    + through_feet(shape, above, 2, c + true_load(shape, weights, above, 2), column)
    + through_feet(shape, above, 3, d + true_load(shape, weights, above, 3), column)
}

// These are the lowest storeys of the tower, with weight only where somebody stands.
pub spec fn fits(shape: Shape, weights: [Row]) -> Bool {
  weights.size <= shape.height
    and every storey, row in weights { is_empty_from(row, shape.people_on(storey)) }
}

// Lays out the weights of the lowest storeys, given the weight at each position in a lineup.
pub fn by_storey(shape: Shape, standing: Int, weight: fn(Int) -> Int) -> List<Row> {
  require 0 <= standing <= shape.height

  List.filled_by(standing, storey => {
    var row = [0; 4]
    for column in 0..shape.people_on(storey) {
      row[column] = weight(shape.index(Place { storey, column }))
    }

    row
  })
}

// Shares out what presses down from a storey among the people just below it.
fn share_out(shape: Shape, storey: Int, pressing: Row) -> Row {
  // No weight is lost or made up, and none of it rests on thin air.
  claim total(result) == total(pressing)
  claim if storey >= 1 and is_empty_from(pressing, shape.people_on(storey)) {
    is_empty_from(result, shape.people_on(storey - 1))
  }

  // In the trunk, it all goes to the person underfoot.
  claim if storey < shape.trunk() { result == pressing }

  // Everyone's weight goes where their feet are.
  claim if 1 <= storey < shape.height and is_empty_from(pressing, shape.people_on(storey)) {
    every column in 0..4 {
      result[column]
        == through_feet(shape, storey, 0, pressing[0], column)
          + through_feet(shape, storey, 1, pressing[1], column)
          + through_feet(shape, storey, 2, pressing[2], column)
          + through_feet(shape, storey, 3, pressing[3], column)
    }
  }

  [a, b, c, d] = pressing
  if storey == shape.trunk() + 1 { return [a - a / 2, a / 2 + b, c, d] }
  if storey != shape.trunk() { return pressing }
  match shape.width {
    2 => pressing
    3 => [a, b - b / 2, b / 2 + c, d]
    4 => [a - a / 2, a / 2, b - b / 2 + c, b / 2 + d]
  }
}

// Given what the people of each storey weigh, from the ground up, returns what they carry.
pub fn carried(shape: Shape, weights: [Row]) -> List<Row> {
  // Each storey carries exactly the weight of all the storeys above it.
  claim result.size == weights.size
  claim every storey in 0..weights.size {
    total(result[storey]) == weights[storey + 1..].sum(row => total(row))
  }

  // And each person carries their own true share of it.
  claim if fits(shape, weights) {
    every storey in 0..weights.size {
      every column in 0..4 {
        result[storey][column] == true_load(shape, weights, storey, column)
      }
    }
  }

  var loads = List.filled(weights.size, [0; 4]), load: Row = [0; 4]
  for storey in reverse 0..weights.size {
    invariant loads.size == weights.size and total(load) == weights[storey..].sum(row => total(row))
    invariant if fits(shape, weights) and storey > 0 {
      is_empty_from(load, shape.people_on(storey - 1)) and every column in 0..4 {
        load[column] == true_load(shape, weights, storey - 1, column)
      }
    }

    loads[storey] = load
    own = weights[storey]
    load = share_out(shape, storey, [
      own[0] + load[0],
      own[1] + load[1],
      own[2] + load[2],
      own[3] + load[3],
    ])
  }

  loads
}
