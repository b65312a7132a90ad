// Holds a growing run of bytes in pages. One list would be copied whenever it grew, and up to half
// of it would be spare.

const page_size = 8192

// This is the only panic that a Stream can reach, and memory would run out long before it.
pub fn too_large() -> never {
  panic("a stream has at most 2^56 readings, and as many bytes")
}

// Every page but the last is full.
pub type Pages {
  pub readonly size: Size = 0,
  pages: List<List<u8>> = [],
  pub readonly all: ProofOnly<List<u8>> = proof_only([]),
}
  claim @all.size == @size and @pages.size == @size.ceil_div(page_size)
  claim every number, page in @pages {
    page == @all[page_size * number..min(page_size * (number + 1), @size)]
  }

pub fn Pages.new() -> Pages {
  claim result.size == 0

  Pages {}
}

pub fn Pages.extend(edit self, bytes: [u8]) {
  claim @all == old @all + bytes

  var at: Size = 0
  while at < bytes.size {
    if @size % page_size == 0 { @pages.push([]) }
    edit page = @pages.last() else panic("a page that isn't full is the last")
    count = min(page_size - @size % page_size, bytes.size - at)

    // The first page doubles as it's used, so that a small stream stays small.
    used = @size % page_size + count
    capacity = if @size >= page_size { page_size } else { 1 << (used - 1).bit_width() }
    page.reserve_exact(capacity - page.size)
    page.extend(bytes[at..at + count])
    @size = Size.of(@size + count) else too_large()
    @all = proof_only(@all + bytes[at..at + count])
    at += count
  }
}

// Frees the spare room in the last page.
pub fn Pages.shrink(edit self) {
  claim @all == old @all

  if edit @pages.last() is some(page) { page.shrink_to_fit() }
}

// Returns the bytes from `at` to the end of its page.
pub inline fn Pages.rest(self, at: Size) -> [u8] {
  proved require at < @size

  claim never panics
  claim result == @all[at..min(at - at % page_size + page_size, @size)]

  page = @pages.get(at / page_size) else panic("the position is inside the pages")
  page.slice(at % page_size, page.size) else panic("the position is inside the pages")
}

// Calls `visit` with the bytes in `from..to`, a page at a time.
pub inline fn Pages.visit(self, from: Size, to: Size, visit: fn([u8])) {
  proved require to <= @size

  var at = from
  while at < to {
    piece = @rest(at).first_items(to - at)
    if piece.is_empty() { panic("the range is inside the pages") }
    visit(piece)
    at += piece.size
  }
}

// Asks for the bytes in `from..to` to be brought into the cache.
pub inline fn Pages.prefetch(self, from: Size, to: Size) {
  proved require to <= @size

  claim never panics

  @visit(from, to, piece => {
    for at in 0..piece.size + 63 by 64 { piece.prefetch(at) }
  })
}

// Does the same for where the next `count` bytes will go, if they fit in the last page.
pub inline fn Pages.prefetch_room(self, count: Int) {
  page = @pages.last() else return
  for at in page.size..min(page.size + min(count, page_size), page_size) by 64 { page.prefetch(at) }
}

// Does the same for the start of the list of pages, which is all of it unless there are many.
pub inline fn Pages.prefetch_table(self) {
  for number in 0..min(@pages.size + 1, 48) by 2 { @pages.prefetch(number) }
}
