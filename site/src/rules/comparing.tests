test "a count can have the right total and the wrong pieces" {
  (held, counted) = (Cash.of([(:one, 1), (:dime, 2)]), Cash.of([(:quarter, 4), (:dime, 2)]))
  expect cents_over(held, counted) == 0 and kinds_that_differ(held, counted) == [:one, :quarter]
  expect cents_over(held, Cash.empty()) == -120
}
