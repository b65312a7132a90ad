test "a history doesn't depend on how its values are cut into runs" {
  values = List.filled_by(3 * block_size, i => u64(i + 1))
  var history = History.new(300)
  for run in values.chunks(each(1, 100, block_size, 700)) { history.put(run) }
  expect history.finish().predictions(300) == values[values.size - 300..][..block_size]
}
