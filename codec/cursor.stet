// Reads a store's blocks one after another, for a caller that can't ask for them all at once.
//
// A scan may have to follow a block's predictions back to the restart point, and the next block's
// scan does that all over again. A cursor keeps its window, so it only decodes the next block.
// ../rereading.stet says how recovery uses one.

part of store

// Each block that a cursor reads lets it pass over this many later on, without planning a scan.
const credit_per_block = 2

// No segment has this many blocks.
const max_credit = 1 << 24

pub type Cursor {
  place: Place,

  // Where it last went back to. The next time, it needn't start from the restart point.
  bookmark: Place,

  // How many blocks it may decode on its way to one that's wanted.
  credit: Int = 0,
} where 0 <= credit <= max_credit

pub fn Cursor.new() -> Cursor {
  claim result.is_new()

  Cursor { place: Place.first(), bookmark: Place.first() }
}

// Adds the values from `from` to the end of its block. `all` is the readings of the store's stream.
//
// Going to a block that's far off only pays if more are read after it. So scans stand in until
// they've cost as much, and no order of reads takes much longer than it would with scans alone.
pub fn Cursor.read_on(
  edit self,
  store: Store,
  distances: [Distance],
  restart_interval: RestartInterval,
  from: Size,
  edit out: Bits,
  all: ProofOnly<List<u64>>,
) {
  spec stored = store.blocks.series.readings
  proved require store.has_options(distances, restart_interval), from < stored.size
  proved require stored.is_prefix_of(all), @suits(all, restart_interval)

  claim @suits(all, restart_interval)
  claim old out.list.size < out.list.size <= old out.list.size + stored.size - from
  claim out.list == old out.list + stored[from..from + out.list.size - old out.list.size]

  (segment, lead) = (from / restart_interval, from % restart_interval)
  number = lead / block_size
  end = min(block_size * (number + 1), restart_interval)
  is_back = segment < @place.segment or (segment == @place.segment and number < @place.next)
  if is_back and @bookmark.window.reach < @place.window.reach {
    @bookmark = Place.new(0, @place.window.reach)
  }

  way = if is_back { @bookmark.way_to(segment, number) } else { @place.way_to(segment, number) }
  @earn(credit_per_block)
  if @credit < way {
    @earn(store.cost_of_scan(distances, restart_interval, segment, lead, end))
  }

  if @credit < way {
    return store.scan(distances, restart_interval, from, from - lead + end, edit out)
  }

  @credit -= way
  if is_back {
    @bookmark.go_to(store, distances, restart_interval, segment, number)
    @place = @bookmark
  }

  @place.go_to(store, distances, restart_interval, segment, number)
  @place.decode(store, distances, restart_interval)
  out.put(@place.window.block()[lead % block_size..end - block_size * number])
  @place.advance(store.blocks)
}

inline fn Cursor.earn(edit self, blocks: Size) { @credit = min(@credit + blocks, max_credit) }

// A window that has been through a segment's blocks, up to the one that's `next`.
type Place { segment: Size, next: Size = 0, window: Window }

fn Place.new(segment: Size, reach: Reach) -> Place {
  claim result.segment == segment and result.window.reach == reach and result.is_new()

  window = Window.new(reach)
  Place { segment, window }
}

// Returns the start of a store. Its window gains reach when a block needs that.
fn Place.first() -> Place {
  claim result.segment == 0 and result.is_new()

  Place { segment: 0, window: Window.tail_only() }
}

inline fn Place.leads_to(self, segment: Size, number: Size) -> Bool {
  @segment == segment and @next <= number
}

// Returns how many blocks have to be decoded before this one.
inline fn Place.way_to(self, segment: Size, number: Size) -> Size {
  if @leads_to(segment, number) { number - @next } else { number }
}

// Makes this block the next. The window only reaches as far as the blocks turn out to need, and
// starts over if one needs more.
fn Place.go_to(
  edit self,
  store: Store,
  distances: [Distance],
  restart_interval: RestartInterval,
  segment: Size,
  number: Size,
) {
  spec stored = store.blocks.series.readings
  proved require store.has_options(distances, restart_interval), store.has_block(segment, number)
  proved require not @leads_to(segment, number) or @suits(stored, restart_interval)

  claim @segment == segment and @next == number
  claim @suits(stored, restart_interval) and @can_decode(store)

  if not @leads_to(segment, number) {
    (@segment, @next) = (segment, 0)
    @window.restart()
  }

  loop {
    invariant @leads_to(segment, number) and @suits(stored, restart_interval)
    decreases ((1 << 32) - Int(@window.reach), number - @next)

    proof store.has_block_at(segment, @next)
    tag = store.tags[first_block_of(segment, restart_interval) + @next]
    if block.far_distance(tag, distances) is some(distance)
        and min(distance, restart_interval) > @window.reach {
      // Doubling keeps a long list of distances from starting over for each.
      self = Place.new(segment, u32(min(max(distance, 2 * Int(@window.reach)), restart_interval)))
    } else if @next < number {
      @decode(store, distances, restart_interval)
      @advance(store.blocks)
    } else {
      return
    }
  }
}

fn Place.decode(edit self, store: Store, distances: [Distance], restart_interval: RestartInterval) {
  spec stored = store.blocks.series.readings
  proved require store.has_options(distances, restart_interval), store.has_block(@segment, @next)
  proved require @suits(stored, restart_interval), @can_decode(store)

  claim @segment == old @segment and @next == old @next and @window.reach == old @window.reach
  claim @suits(stored, restart_interval) and @has_block(stored, restart_interval)

  proof store.has_block_at(@segment, @next)
  count = min(block_size, restart_interval - block_size * @next)
  spec before = self
  store.decode(first_block_of(@segment, restart_interval) + @next, count, distances, edit @window)
  proof decodes_next(before, self, store)
}

fn Place.advance(edit self, blocks: ProofOnly<Blocks>) {
  require @next < 1 << 24

  spec stored = blocks.series.readings
  spec interval = blocks.series.interval
  proved require @suits(stored, interval), @has_block(stored, interval)

  claim @segment == old @segment and @next == old @next + 1 and @window.reach == old @window.reach
  claim @suits(stored, interval)

  @window.advance()
  @next += 1
}

inline fn first_block_of(segment: Size, restart_interval: RestartInterval) -> Int {
  segment * restart_interval.ceil_div(block_size)
}

// Returns about how many blocks could be decoded in the time that a scan of these values takes.
fn Store.cost_of_scan(
  self,
  distances: [Distance],
  restart_interval: RestartInterval,
  segment: Size,
  from: Size,
  to: Size,
) -> Size {
  require from < to <= restart_interval
  proved require @has_options(distances, restart_interval),
    @has_block(segment, (to - 1) / block_size)

  proof @has_block_at(segment, (to - 1) / block_size)
  var plan = Plan.new()
  plan.make(@tags[first_block_of(segment, restart_interval)..], distances, from, to)
  plan.cost()
}
