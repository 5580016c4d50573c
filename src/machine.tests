// Rows 0 to 2 are constants, and rows 3 to 5 start at 0.
const one = 0
const six = 1
const all_lanes = 2

fn after(steps: [Step]) -> Machine {
  var machine = Machine(Program { initial: [1, 6, on, 0, 0, 0], steps }, 5, 10)
  machine.run(steps)
  machine
}

test "each lane rolls its own battle's dice, and only where the mask is on" {
  machine = after([
    :roll(3, all_lanes, 1, six),
    :compute(4, :equal, 3, six),
    :roll(5, 4, 3, six),
    :store(3, 4, 5),
  ])

  for k in 0..width {
    var dice = Dice(5, 10 + k)
    first = dice.roll(6)
    expected = if first == 6 { dice.roll(6) + dice.roll(6) + dice.roll(6) } else { first }
    expect machine.rows[3][k] == expected and machine.dice_of(k) == dice
  }
}

test "a loop runs until its last lane is done, while the others sit idle" {
  // Counts the rolls that it takes to get a 6.
  machine = after([
    :compute(4, :unequal, 3, six),
    :jump_if_none(4, 7),
    :roll(3, 4, 1, six),
    :select(3, 4, 3, six),
    :compute(5, :subtract, 5, 4),
    :jump_if_any(all_lanes, 0),
    :store(5, all_lanes, one),
  ])

  for k in 0..width {
    var dice = Dice(5, 10 + k), rolls = 1
    while dice.roll(6) != 6 { rolls += 1 }
    expect machine.rows[5][k] == rolls and machine.dice_of(k) == dice
  }
}

test "every operation does its own job, on any numbers" (operation: Operation, x: i32, y: i32) {
  var machine = Machine(Program { initial: [x, y, 0], steps: [] }, 0, 0)
  machine.run([:compute(2, operation, 0, 1)])
  expect machine.rows[2].all(answer => answer == apply(operation, x, y))
}

expect apply(:divide, -7, 2) == -4 and apply(:shift_right, -7, 1) == -4
