// Who carries how much.
import ./shape { Shape }

// A weight for each column of a storey, and 0 where nobody stands.
pub type Row = [Int; 4]

spec fn total(row: Row) -> Int { row[0] + row[1] + row[2] + row[3] }

spec fn is_empty_from(row: Row, count: Int) -> Bool {
  (count > 1 or row[1] == 0) and (count > 2 or row[2] == 0) and (count > 3 or row[3] == 0)
}

// Shares out what presses down from a storey among the people just below it.
fn share_out(shape: Shape, storey: Int, pressing: Row) -> Row {
  // No weight is lost or made up, and none of it rests on thin air.
  claim total(result) == total(pressing)
  claim if storey >= 1 and is_empty_from(pressing, shape.people_on(storey)) {
    is_empty_from(result, shape.people_on(storey - 1))
  }

  // In the trunk, it all goes to the person underfoot.
  claim if storey < shape.trunk() { result == pressing }

  [a, b, c, d] = pressing
  if storey == shape.trunk() + 1 { return [a - a / 2, a / 2 + b, c, d] }
  if storey != shape.trunk() { return pressing }
  match shape.width {
    2 => pressing
    3 => [a, b - b / 2, b / 2 + c, d]
    4 => [a - a / 2, a / 2, b - b / 2 + c, b / 2 + d]
  }
}

// Given what the people of each storey weigh, from the ground up, returns what they carry.
pub fn carried(shape: Shape, weights: [Row]) -> List<Row> {
  // Each storey carries exactly the weight of all the storeys above it.
  claim result.size == weights.size
  claim every storey in 0..weights.size {
    total(result[storey]) == weights[storey + 1..].sum(row => total(row))
  }

  var loads = List.filled(weights.size, [0; 4]), load: Row = [0; 4]
  for storey in reverse 0..weights.size {
    invariant loads.size == weights.size and total(load) == weights[storey..].sum(row => total(row))

    loads[storey] = load
    own = weights[storey]
    load = share_out(shape, storey, [
      own[0] + load[0],
      own[1] + load[1],
      own[2] + load[2],
      own[3] + load[3],
    ])
  }

  loads
}
