import /check/plain
import /check/samples

test "every kind of distance agrees with a plain loop" {
  start = each(0, 1, 15, 16, 17, 80, 600)
  history = List.filled_by(start, i => u64(i + 1) *% 0x9e37_79b9_7f4a_7c15)
  residuals = samples.series(:any_bytes, block_size, 1, 1).map(value => value >> 16)
  trimmed = plain.block(residuals, 0, [block_size]) + List.filled(rows.slack, u8(0xee))

  for distance in List.filled_by(81, i => window.Distance(i + 1)) + [255, 256, 257, 600, 601, 900] {
    var changed = copy history, repeated = copy history
    for residual in residuals {
      changed.push(residual ^ (changed.get(changed.size - distance) else 0))
      repeated.push(repeated.get(repeated.size - distance) else 0)
    }

    var ring = samples.window_after(history, [distance])
    expect restore(trimmed[1..], block_size, distance, edit ring) == trimmed.size - 1 - rows.slack
    expect ring.block() == changed[start..]
    repeat(distance, edit ring)
    expect ring.block() == repeated[start..]
  }
}
