part of format

pub proof fn word_has_marks(bitmap: [u8], at: Int) {
  require 0 <= at <= bitmap.size - 8
  claim every i in 8 * at..8 * at + 64 {
    has_mark(bitmap, i) == has_bit(bitmap.load_le64(at), i - 8 * at)
  } by {
    loaded_word_has_bytes(bitmap, at)
    bit_of_byte(bitmap.load_le64(at), i - 8 * at)
  }
}

pub proof fn bit_of_byte(word: u64, k: Int) {
  require 0 <= k < 64
  claim has_bit(word, k) == ((byte_of(word, k / 8) >> (k % 8)) & 1 == 1) by bits
}

pub proof fn zeros_add_nothing(residuals: [u64], from: Int, to: Int) {
  require 0 <= from <= to <= residuals.size, every i in from..to { residuals[i] == 0 }
  decreases to - from
  claim payload(residuals, to) == payload(residuals, from)

  if from < to { zeros_add_nothing(residuals, from, to - 1) }
}

proof fn marks_are_changes(residuals: [u64], i: Int) {
  require i >= 0
  claim ((marks(residuals, 8 * (i / 8)) >> (i % 8)) & 1 == 1) == is_changed(residuals, i) by {
    cases i % 8
  }
}

pub proof fn same_marks_are_equal(a: [u8], b: [u8]) {
  require a.size == b.size, every i in 0..8 * a.size { has_mark(a, i) == has_mark(b, i) }
  claim a == b

  prove every at in 0..a.size { a[at] == b[at] } by {
    prove every k in 0..8 { (a[at] >> k) & 1 == (b[at] >> k) & 1 }
  }
}

// `predicted_size` is the size of what `predicted` writes out.
pub proof fn size_is_measured(values: [u64], predictions: [u64], count: Int, place: Int) {
  require 0 <= count <= values.size, count <= predictions.size

  spec residuals = xors(values, predictions, count)
  claim predicted(residuals, place).size == predicted_size(values, predictions, count)
  claim code_list(residuals, count).is_empty() == (total_cost(values, predictions, count) == 0)

  all = xors(values, predictions, count)
  prove every n in 0..count + 1 {
    code_list(all, n).size + payload(all, n).size == total_cost(values, predictions, n)
      and payload(all, n).size <= 8 * code_list(all, n).size
  }
}

pub proof fn payloads_agree(a: [u64], b: [u64], count: Int) {
  require 0 <= count <= a.size, count <= b.size, every i in 0..count { a[i] == b[i] }
  claim payload(a, count) == payload(b, count)

  if count > 0 { payloads_agree(a, b, count - 1) }
}

pub proof fn one_byte_is_shortest(values: [u64], tried: [List<u64>], done: Int, count: Int) {
  require 0 <= done <= count <= tried.size, shortest(values, tried, done).size == 1
  decreases count
  claim shortest(values, tried, count) == shortest(values, tried, done)

  if done < count { one_byte_is_shortest(values, tried, done, count - 1) }
}

pub proof fn same_bytes_are_equal(a: u64, b: u64) {
  require every k in 0..8 { byte_of(a, k) == byte_of(b, k) }
  claim a == b by bits
}

// The bytes that a residual's code leaves out are zero.
pub proof fn trims_only_zeros(residual: u64, k: Int) {
  require 0 <= k < 8, not (0 <= k - skipped(code_of(residual)) < kept(code_of(residual)))
  claim byte_of(residual, k) == 0

  unfold code_of(residual)
}

pub proof fn lists_grow(residuals: [u64], from: Int, to: Int) {
  require 0 <= from <= to <= residuals.size
  decreases to
  claim code_list(residuals, from).is_prefix_of(code_list(residuals, to))
  claim payload(residuals, from).is_prefix_of(payload(residuals, to))

  if from < to { lists_grow(residuals, from, to - 1) }
}

// No code that keeps all of a residual's nonzero bytes keeps fewer than its own does.
pub proof fn keeps_fewest(residual: u64, code: u8) {
  require skipped(code) + kept(code) <= 8
  require every k in 0..8 {
    0 <= k - skipped(code) < kept(code) or byte_of(residual, k) == 0
  }

  claim kept(code_of(residual)) <= kept(code)

  unfold code_of(residual)
}

// A block is no longer for having another distance to try.
pub proof fn more_is_no_longer(
  segment: [u64],
  start: Int,
  count: Int,
  distances: [Int],
  more: Int,
) {
  require 0 <= start, 0 <= count, start + count <= segment.size
  claim block(segment, start, count, distances + [more]).size
    <= block(segment, start, count, distances).size

  ignores_untried(
    segment[start..start + count],
    all_residuals(segment, start, count, distances),
    all_residuals(segment, start, count, distances + [more]),
    distances.size,
  )
}

proof fn ignores_untried(values: [u64], tried: [List<u64>], longer: [List<u64>], count: Int) {
  require 0 <= count <= tried.size <= longer.size, every n in 0..count { longer[n] == tried[n] }
  decreases count
  claim shortest(values, longer, count) == shortest(values, tried, count)

  if count > 0 { ignores_untried(values, tried, longer, count - 1) }
}
