fn laia(age: Age) -> Person {
  Person {
    name: "Laia",
    family: "Roig",
    trade: "vet",
    is_woman: true,
    age,
    frame: 700,
    sinew: 100,
    balance: 50,
    temper: :calm,
  }
}

test "a child of seven weighs a third of what she will" {
  expect kilos(laia(7).weight()) == 23
  expect laia(7).weight_in(15) == 700
}

test "a growth spurt brings next year's weight early" {
  expect Person { ..laia(9), spurts: 1 }.weight() == laia(10).weight()
}

test "strength rises, and then fades" {
  expect laia(12).strength() < laia(20).strength() < laia(35).strength()
  expect laia(55).strength() < laia(35).strength()
}

test "children learn faster" {
  var child = laia(8), adult = laia(30)
  child.practise(3)
  adult.practise(3)
  expect child.balance == 56 and adult.balance == 52
}
