test "a quick rollback, or a clock that was put back, shortens no plan" {
  expect RollbackPace {}.after_rollback(10, 30).expected(10) == 10
  expect RollbackPace {}.after_rollback(10, -3000) == RollbackPace {}
}

test "a rollback that left the pace alone is still among all those that were timed" {
  held = RollbackPace {}.after_rollback(3, 210).after_rollback(3, 240)
  expect held.percent() == 117
  expect held.after_rollback(3, 360).percent() == 150
}
