// Series for tests. Generated numbers alone would seldom resemble the ones before them.

import random
import /codec/survey { block_size }
import /codec/window { Distance, Window, reach_of }

pub type Shape = constant | steps | drift | cycle | noisy_cycle | any_bytes | noise

// Zeros of both signs, infinities, the smallest and largest numbers, and quiet and signaling NaNs.
pub const odd_patterns: [u64] = [
  0, 0x8000_0000_0000_0000, 0x7ff0_0000_0000_0000, 0xfff0_0000_0000_0000, 1, 0x7fef_ffff_ffff_ffff,
  0x7ff8_0000_0000_0000, 0xfff8_0000_0000_0000, 0x7ff0_0000_0000_0002, 0xffff_ffff_ffff_ffff,
]

pub fn series(shape: Shape, size: Int, period: Int, seed: u64) -> List<u64> {
  var rng = random.new(seed), values = List<u64>()
  for at in 0..size {
    previous = values.last() else 20.5.bits()
    cycle_ago = if at >= period { values[at - period] } else { any_word(edit rng) }
    values.push(match shape {
      :constant => previous
      :steps => if rng.below(20) == 0 { F64(rng.below(100)).bits() } else { previous }
      :drift => (F64.from_bits(previous) + rng.float() / 1000.0).bits()
      :cycle => cycle_ago
      :noisy_cycle => cycle_ago ^ (u64(rng.below(3)) << 16)
      :any_bytes => previous ^ some_bytes(edit rng)
      :noise => any_word(edit rng)
    })
  }

  values
}

// Returns a block for each distance, which mostly repeats what lies that far back.
pub fn following(distances: [Int], seed: u64) -> List<u64> {
  var rng = random.new(seed), values = List<u64>()
  for distance in distances {
    for _ in 0..block_size {
      prediction = values.get(values.size - distance) else 0
      values.push(if rng.below(5) == 0 { prediction ^ some_bytes(edit rng) } else { prediction })
    }
  }

  values
}

// Returns stretches that each follow one of the distances, and stray from it in their own way.
pub fn mixed(size: Int, distances: [Distance], edit rng: random.Rng) -> List<u64> {
  var values = List<u64>()
  while values.size < size {
    distance = rng.choice(distances) else 1
    change = Change.all[rng.below(Change.all.size)]
    chance = [0.0, 0.01, 0.3, 0.9, 1.0][rng.below(5)]
    for _ in 0..min(rng.between(1, 4 * block_size), size - values.size) {
      prediction = values.get(values.size - distance) else 0
      values.push(if rng.chance(chance) { change.apply(prediction, edit rng) } else { prediction })
    }
  }

  values
}

type Change = one_bit | some_bytes | all_bytes | odd_pattern

fn Change.apply(self, value: u64, edit rng: random.Rng) -> u64 {
  match self {
    :one_bit => value ^ (u64(1) << rng.below(64))
    :some_bytes => value ^ some_bytes(edit rng)
    :all_bytes => any_word(edit rng)
    :odd_pattern => odd_patterns[rng.below(odd_patterns.size)]
  }
}

// Returns a window whose block comes after these values. Zeros fill out the first block, since a
// prediction from before the restart point is zero too.
pub fn window_after(history: [u64], distances: [Distance]) -> Window {
  padded = List.filled(history.size.round_up(block_size) - history.size, u64(0)) + history
  var window = Window.new(reach_of(distances, padded.size + block_size))
  for block in padded.chunks(block_size) {
    window.block().copy_from(block)
    window.advance()
  }

  window
}

fn any_word(edit rng: random.Rng) -> u64 {
  (u64(rng.below(1 << 32)) << 32) | u64(rng.below(1 << 32))
}

// Returns a word in which about half of the bytes are zero.
fn some_bytes(edit rng: random.Rng) -> u64 {
  var word = any_word(edit rng)
  for k in 0..8 {
    if rng.below(2) == 0 { word &= ~(u64(0xff) << (8 * k)) }
  }

  word
}
