part of window

// Returns how many values the window has been through, or its reach once it has wrapped.
pub spec fn Window.seen(self) -> Int {
  if @has_wrapped { @reach } else { @start - lead_for(@reach) }
}

// Whether there's nothing but zeros before the `position` values that the window has been through.
pub spec fn Window.is_anchored(self, position: Int) -> Bool {
  not @has_wrapped and @seen() == position and every at in 0..lead_for(@reach) { @values[at] == 0 }
}

pub spec fn Window.is_fresh(self) -> Bool { @is_anchored(0) and @seen() == 0 and @tail() == [0, 0] }

// Returns the value that's this far before the block.
pub spec fn Window.earlier(self, back: Int) -> u64 {
  @values.get(if back <= @start { @start - back } else { @in_last_lap(back) }) else 0
}

spec fn Window.in_last_lap(self, back: Int) -> Int {
  @values.size - lead_for(@reach) + @start - back
}

// Whether the window has that value. One in the lead-in may be at the end of the ring too.
pub spec fn Window.knows(self, back: Int) -> Bool {
  1 <= back <= min(@reach, @seen())
    and (not @has_wrapped
      or @reach <= block_size
      or back <= @start - block_size
      or @values.get(@in_last_lap(back)) == @earlier(back))
}

// Whether this is what `set_tail` makes of `was`. It only forgets a value by changing it.
pub spec fn Window.has_new_tail(self, was: Window) -> Bool {
  @reach == was.reach
    and @seen() == was.seen()
    and (not was.is_anchored(@seen())
      or (@seen() == 0 and @tail() != [0, 0])
      or @is_anchored(@seen()))
    and every back in 1..@reach + 1 {
      not was.knows(back)
        or (back <= 2 and was.earlier(back) != @tail()[2 - back])
        or (@knows(back) and @earlier(back) == was.earlier(back))
    }
}

// Whether this is what `advance` makes of `was`.
pub spec fn Window.is_after(self, was: Window) -> Bool {
  @reach == was.reach
    and @tail() == [was.block()[block_size - 2], was.block()[block_size - 1]]
    and @seen() >= min(was.seen() + block_size, @reach)
    and (not was.is_anchored(was.seen())
      or was.seen() + block_size >= @reach
      or @is_anchored(was.seen() + block_size))
    and every back in 1..@reach + 1 { @remembers(was, back) }
}

pub spec fn Window.remembers(self, was: Window, back: Int) -> Bool {
  if 1 <= back <= block_size {
    return @knows(back) and @earlier(back) == was.block()[block_size - back]
  }

  not was.knows(back - block_size)
    or (@knows(back) and @earlier(back) == was.earlier(back - block_size))
}

// Writing to the block leaves the history alone.
pub proof fn still_follows(was: Window, now: Window, past: [u64]) {
  require now.is_around(was)
  claim if was.follows(past) { now.follows(past) }
}

// Whether a window's reach is enough for a block that ends here, in its segment.
pub spec fn Window.can_predict(self, distance: Int, end: Int) -> Bool {
  distance <= max(@reach, 2) or end <= @reach
}

// Given the values before it, a value's prediction is the one that the format gives it.
pub proof fn predicts(window: Window, segment: [u64], start: Int, distance: Distance, i: Int) {
  require 0 <= start, 0 <= i < block_size, start + i < segment.size
  require window.follows(segment[..start]), window.can_predict(distance, start + i + 1)
  require every j in 0..i { window.block()[j] == segment[start + j] }
  claim window.predictions(distance)[i] == format.prediction(segment, start + i, distance)
}

// A live read takes the newest values straight from the history.
pub proof fn has_history(window: Window, past: [u64], back: Int, count: Int) {
  require window.follows(past),
    1 <= count <= back <= min(window.reach, past.size),
    count <= block_size
  claim window.predictions(back)[..count] == past[past.size - back..past.size - back + count]
}
