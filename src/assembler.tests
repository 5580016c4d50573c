import ./machine { Machine }

fn first_lane(code: Assembler, row: Row) -> i32 {
  (program, places) = code.finish()
  var machine = Machine(program, 1, 1)
  machine.run(program.steps)
  machine.rows[places[row]][0]
}

test "a known operand never changes the answer" {
  operation = each(Operation.all)
  (left_is_known, right_is_known) = (each(false, true), each(false, true))
  numbers: List<i32> = if operation is :both | :either | :unless {
    [on, off]
  } else {
    [-7, -1, 0, 1, 4]
  }

  for x in numbers {
    for y in numbers {
      var code = Assembler()
      left = if left_is_known { code.constant(x) } else { code.state(x) }
      right = if right_is_known { code.constant(y) } else { code.state(y) }
      answer = code.state(99)
      code.store(answer, code.constant(on), code.compute(operation, left, right))
      expect first_lane(code, answer) == machine.apply(operation, x, y)
    }
  }
}

test "a long chain needs few rows, and a snapshot outlives it" {
  var code = Assembler()
  (total, always) = (code.state(7), code.constant(on))
  before = code.snapshot(total)
  for _ in 0..100 { code.store(total, always, code.compute_with(:add, total, 2)) }
  code.store(total, always, code.compute(:multiply, total, before))
  expect first_lane(code, total) == 207 * 7
  expect code.finish().0.initial.size == 6
}

test "steps are skipped if no lane needs them, and repeated while one does" {
  var code = Assembler()
  (count, passes, always) = (code.state(0), code.state(0), code.constant(on))
  start = code.here()
  code.store(count, always, code.compute_with(:add, count, 1))
  skip = code.skip_unless(code.compute_with(:less, count, 3))
  code.store(passes, always, code.compute_with(:add, passes, 1))
  code.end_skip(skip)
  code.repeat_while(code.compute_with(:less, count, 5), start)
  expect (first_lane(code, count), first_lane(code, passes)) == (5, 2)
}
