part of plan

// Returns a block's span once `from..to` is needed too.
spec fn widened(span: Span, number: Int, from: Int, to: Int) -> Span {
  start = number * block_size
  if from >= to or to <= start or from >= start + block_size { return span }
  Span {
    from: min(span.from, u16(max(from - start, 0))),
    to: max(span.to, u16(min(to - start, block_size))),
  }
}

// Widening the spans before a block takes nothing from those after it.
proof fn keeps_support(before: Plan, now: Plan, tags: [u8], distances: [Distance], number: Int) {
  require now.last == before.last,
    0 <= number <= now.last,
    now.reach >= before.reach,
    now.spans.size >= before.spans.size
  require every other in number..now.last + 1 { now.span(other) == before.span(other) }
  require every other in 0..now.last + 1 {
    now.span(other).from <= before.span(other).from and now.span(other).to >= before.span(other).to
  }

  require every later in number + 1..now.last + 1 { before.supports(later, tags, distances) }
  claim every at in 0..block_size * (now.last + 1) { now.covers(at) or not before.covers(at) }
  claim every later in number + 1..now.last + 1 { now.supports(later, tags, distances) }
}
