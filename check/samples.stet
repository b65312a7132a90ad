// Series for tests. Generated numbers alone would seldom resemble the ones before them.

import random
import /codec/survey { block_size }
import /codec/window { Distance, Window, reach_of }

pub type Shape = constant | steps | drift | cycle | noisy_cycle | any_bytes | noise

pub fn series(shape: Shape, size: Int, period: Int, seed: u64) -> List<u64> {
  var rng = random.new(seed), values = List<u64>()
  for at in 0..size {
    previous = values.last() else 20.5.bits()
    cycle_ago = if at >= period { values[at - period] } else { any_word(edit rng) }
    values.push(match shape {
      :constant => previous
      :steps => if rng.below(20) == 0 { F64(rng.below(100)).bits() } else { previous }
      :drift => (F64.from_bits(previous) + rng.float() / 1000.0).bits()
      :cycle => cycle_ago
      :noisy_cycle => cycle_ago ^ (u64(rng.below(3)) << 16)
      :any_bytes => previous ^ some_bytes(edit rng)
      :noise => any_word(edit rng)
    })
  }

  values
}

// Returns a block for each distance, which mostly repeats what lies that far back.
pub fn following(distances: [Int], seed: u64) -> List<u64> {
  var rng = random.new(seed), values = List<u64>()
  for distance in distances {
    for _ in 0..block_size {
      prediction = values.get(values.size - distance) else 0
      values.push(if rng.below(5) == 0 { prediction ^ some_bytes(edit rng) } else { prediction })
    }
  }

  values
}

// Returns a window whose block comes after these values. Zeros fill out the first block, since a
// prediction from before the restart point is zero too.
pub fn window_after(history: [u64], distances: [Distance]) -> Window {
  padded = List.filled(history.size.round_up(block_size) - history.size, u64(0)) + history
  var window = Window.new(reach_of(distances, padded.size + block_size))
  for block in padded.chunks(block_size) {
    window.block().copy_from(block)
    window.advance()
  }

  window
}

fn any_word(edit rng: random.Rng) -> u64 {
  (u64(rng.below(1 << 32)) << 32) | u64(rng.below(1 << 32))
}

// Returns a word in which about half of the bytes are zero.
fn some_bytes(edit rng: random.Rng) -> u64 {
  var word = any_word(edit rng)
  for k in 0..8 {
    if rng.below(2) == 0 { word &= ~(u64(0xff) << (8 * k)) }
  }

  word
}
