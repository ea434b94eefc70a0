import ./person { Weight }
import ./shape { Place }

test "in a tower of three, one column carries a whole dos" {
  weights: List<Row> = [
    [800, 800, 800, 0],
    [600, 600, 600, 0],
    [300, 320, 0, 0],
    [220, 0, 0, 0],
    [200, 0, 0, 0],
  ]
  expect carried(Shape { width: 3, height: 5 }, weights)
    == [[1110, 865, 865, 0], [510, 265, 265, 0], [210, 210, 0, 0], [200, 0, 0, 0], [0, 0, 0, 0]]
}

// Follows the feet: everyone passes their weight and their load to whoever they stand on.
fn load_by_feet(shape: Shape, weights: [Row], place: Place) -> F64 {
  var load = 0.0
  for above in shape.places().filter(each => each.storey == place.storey + 1) {
    (left, right) = shape.footing(above)
    pressing = F64(weights[above.storey][above.column]) + load_by_feet(shape, weights, above)
    if left == place.column { load += pressing / 2.0 }
    if right == place.column { load += pressing / 2.0 }
  }

  load
}

test "each person carries what stands on them, to a tenth of a kilo" (
  shape: Shape,
  people: [Weight; 28],
) {
  var weights = List.filled(shape.height, [0; 4])
  for at, place in shape.places() { weights[place.storey][place.column] = people[at] }
  loads = carried(shape, weights)
  for place in shape.places() {
    expect (F64(loads[place.storey][place.column]) - load_by_feet(shape, weights, place)).abs()
      <= 1.0
  }
}
