import ./fixtures { small_club, three_of_six }

fn tried(height: shape.Height, outcome: Outcome) -> Attempt {
  Attempt { shape: Shape { width: 3, height }, outcome }
}

test "a tower counts once, for its best attempt" {
  expect score([]) == 0
  expect score([tried(7, :fell_after_crowning), tried(7, :fell_after_crowning)]) == 125
  expect score([tried(7, :fell_after_crowning), tried(7, :safely_down), tried(6, :safely_down)])
    == 350
  expect score([tried(8, :fell), tried(8, :called_down)]) == 0
}

test "calling a tower down earns one more try in its round, and a fall doesn't" {
  var day = Day { is_raining: false }
  rounds_after = [Outcome.called_down, :called_down, :fell, :called_down, :safely_down].map(
    outcome => {
      day.record(tried(7, outcome))
      day.round
    }
  )

  expect rounds_after == [1, 2, 3, 3, 4] and day.is_over()
  expect day.check_is_new(Shape { width: 3, height: 7 }) fails Refusal { .. }
}

test "a fall costs nerves and onlookers, and hurts nobody" {
  before = small_club()
  var after = copy before
  tower = three_of_six(before)
  take_to_heart(edit after, tower, 5, each(Outcome.fell, :fell_after_crowning))
  expect after.crowd == 72 and after.members() == before.members()
  for at, one in after.people {
    expect one.is_shaken == (at < 12)
    expect one.strength() == before.people[at].strength()
      and one.balance >= before.people[at].balance
  }
}
