test "a random stream agrees with the plain codec, and so do damaged copies of it" (seed: u64) {
  set_time_limit(120s)
  expect run(seed, 1500, 3) succeeds
}
