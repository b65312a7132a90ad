type ByteCount = Int where 0 <= it <= 3 * page_size

fn gathered(pages: Pages, from: Size, to: Size) -> List<u8> {
  var bytes = List<u8>()
  pages.visit(from, to, piece => bytes.extend(piece))
  bytes
}

test "pages agree with a plain list" (steps: [(ByteCount, Bool); 4], a: u32, b: u32) {
  var pages = Pages {}, model = List<u8>()
  for (length, shrinks) in steps {
    bytes = List.filled_by(length, i => u8((model.size + i) % 251))
    pages.extend(bytes)
    model.extend(bytes)
    if shrinks { pages.shrink() }
  }

  from = a % (model.size + 1)
  to = from + b % (model.size - from + 1)
  expect pages.size == model.size
  expect gathered(pages, from, to) == model[from..to]
}

test "bytes can end on each side of a page's end" {
  bytes = List.filled_by(2 * page_size, i => u8(i % 251))
  cut = each(0, 1, page_size - 1, page_size, page_size + 1)
  var pages = Pages {}
  pages.extend(bytes[..cut])
  pages.extend(bytes[cut..])
  expect gathered(pages, 0, cut) + gathered(pages, cut, bytes.size) == bytes
}
