// Turns residuals back into values.

// Below this distance, the runs that can be done side by side are too short to pay for themselves.
const shortest_run = 16

// XORs each item of `window[start..]` with the finished value `distance` before it, if there is
// one.
pub simd fn apply(edit window: [u64], start: Size, distance: Size) {
  require start <= window.size, distance >= 1

  first = max(start, distance)
  if first >= window.size { return }

  if distance == 1 {
    // Each value waits for the last, so that one stays in a register.
    var previous = window[first - 1]
    for edit value in window[first..] {
      previous ^= value
      value = previous
    }
  } else if distance < shortest_run {
    for at in first..window.size { window[at] ^= window[at - distance] }
  } else {
    var at = first
    while at < window.size {
      size = min(distance, window.size - at)
      xor_run(window[..at], at - distance, edit window[at..], size)
      at += size
    }
  }
}

inline fn xor_run(earlier: [u64], from: Size, edit later: [u64], size: Size) {
  require from + size <= earlier.size, size <= later.size

  for i in 0..size { later[i] ^= earlier[from + i] }
}
