test "a random log agrees with the plain one, and so do damaged copies of it" (seed: u64) {
  set_time_limit(120s)
  expect run(seed, 1200, 3) succeeds
}
