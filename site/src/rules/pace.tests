test "the plan stands until a patch has been timed" {
  expect Pace {}.expected(12) == 12
  expect Pace {}.percent() == 100
}

test "a long patch weighs more than a short one" {
  pace = Pace {}.after_pass(10, 20 * 60).after_pass(30, 30 * 60)
  expect pace.percent() == 125
  expect pace.expected(8) == 10
}

test "an estimate is rounded up, and is never nothing" {
  expect Pace {}.after_pass(10, 601).expected(10) == 11
  expect Pace {}.after_pass(1440, 30).expected(1) == 1
  expect Pace {}.after_pass(1440, 30).after_pass(1440, 30).after_pass(1440, 30).expected(2) == 1
}

test "a start and a pass that are tapped together don't set the pace" {
  expect Pace {}.after_pass(10, 29) == Pace {}
  expect Pace {}.after_pass(10, 30).patches == 1
}

test "a clock that was put back doesn't set the pace" {
  expect Pace {}.after_pass(10, -3000) == Pace {}
}

test "a failure counts only once it has overrun tonight's pace" {
  slow = Pace {}.after_pass(10, 20 * 60)
  expect slow.after_failure(10, 20 * 60) == slow
  expect slow.after_failure(10, 40 * 60).percent() == 300
}

test "until three have passed, a failure has only overrun once it's past its plan" {
  two = Pace {}.after_pass(10, 5 * 60).after_pass(10, 5 * 60)
  expect two.after_failure(10, 10 * 60) == two
  expect two.after_failure(10, 10 * 60 + 1).patches == 3
  expect two.after_pass(10, 5 * 60).after_failure(10, 5 * 60 + 1).patches == 4
}

test "a running patch that's just as slow as the others counts with them, and a quicker one doesn't" {
  runs = [
    Run { planned: 10, seconds: 11 * 60 },
    Run { planned: 5, seconds: 15 * 60 },
    Run { planned: 10, seconds: 25 * 60 },
    Run { planned: 2, seconds: 6 * 60 },
  ]
  expect Pace {}.slowest_with(runs)
    == Pace { patches: 2, took_seconds: 21 * 60, planned_minutes: 7 }
}
