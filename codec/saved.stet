// Writes a save's header and checksums, and takes a save apart. save_layout.stet says where each
// part is.

import ./block { max_distances }
import ./checksums { Checksums }
import ./meaning { Saved }
import ./replay
import ./save_layout { SaveLayout, distance_size, distances_at, version_at }
import ./segments { RestartInterval, Sections, Segments }
import ./survey { block_size }
import ./window { Distance }

part relabeled, proofs/saved

const magic = "TFS"
const version: u8 = 2
const unchecked_version: u8 = 1

// `bad_segment` has the restart point of the first segment that can't be trusted.
pub type Damaged =
  | not_a_stream
  | unknown_version(u8)
  | bad_header
  | truncated
  | trailing_bytes
  | bad_segment(Size)

Damaged is Shown {
  fn text(self) -> Text {
    match self {
      :not_a_stream => "these bytes aren't a float stream"
      :unknown_version(1) => "version 1 has no checksums, so load and save it to begin a log"
      :unknown_version(number) => "the stream's format has the unknown version {number}"
      :bad_header => "the stream's header is impossible"
      :truncated => "the stream is cut short"
      :trailing_bytes => "there's more data after the stream"
      :bad_segment(restart) => "the segment that begins at reading {restart} is damaged"
    }
  }
}

pub data Header {
  size: Size,
  blocks_size: Size,
  restart_interval: RestartInterval,
  distances: List<Distance>,
} where distances.size <= max_distances

pub fn Header.segment_count(self) -> Size { @size.ceil_div(@restart_interval) }

pub inline fn Header.layout(self, has_checksums: Bool = true) -> SaveLayout {
  SaveLayout.new(@distances.size, @segment_count(), @blocks_size, has_checksums)
}

// A stream with any readings has a segment, so its save is larger than this.
pub fn least_size(distance_count: Size) -> Int {
  SaveLayout.new(distance_count, segment_count: 1, blocks_size: 0).end
}

pub fn Header.to_bytes(self) -> List<u8> {
  claim @is_sealed(result)

  var out = copy magic.bytes
  out.push(version)
  out.put_le_i64(@size)
  out.put_le_i64(@blocks_size)
  out.put_le32(u32(@restart_interval))
  out.push(u8(@distances.size))
  for done, distance in @distances {
    invariant @is_written(out, done)

    out.put_le32(u32(distance))
  }

  out.put_le32(checksums.of_header(out))
  out
}

// Fills in the segments' checksums, in bytes that are otherwise a whole stream with this header.
pub fn Header.write_checksums(self, edit bytes: [u8]) {
  proved require @begins(bytes), @parts(bytes).unchecked().is_intact()

  claim never panics
  claim @begins(bytes) and @parts(bytes).is_intact()
  claim @parts(bytes).unchecked() == @parts(old bytes).unchecked()

  layout = @layout()
  segments = @segments(Sections { ..sections_of(bytes, layout), checksums: none })
  table = segments.make_checksums(bytes.load_le32(layout.fields_end))
  bytes[layout.checksums_at..layout.blocks_at].copy_from(table)
}

// Takes a save apart. After the header, it checks only the sizes, and that bytes of version 1
// weren't of version 2.
pub fn split(bytes: [u8]) -> (Header, Sections) fails Damaged {
  claim succeeds == (meaning.parse(bytes) is not none)
  claim if succeeds {
    (header, sections) = result
    meaning.parse(bytes) == Saved {
      distances: header.distances,
      interval: header.restart_interval,
      size: header.size,
      index: sections.index,
      checksums: checksums.as_saved(sections.checksums),
      blocks: sections.blocks,
    }
  }

  header = read_header(bytes)

  // Without this, the proof takes a long search.
  proof header.is_parsed(bytes)
  layout = header.layout(has_checksums: bytes[version_at] == version)
  if layout.has_checksums { check_fields(bytes, layout.fields_end) }
  if bytes.size < layout.end { fail :truncated }
  if bytes.size > layout.end { fail :trailing_bytes }

  sections = sections_of(bytes, layout)
  if not layout.has_checksums and header.is_relabeled(bytes, sections) { fail :bad_header }
  (header, sections)
}

inline fn sections_of(bytes: [u8], layout: SaveLayout) -> Sections {
  SaveLayout { has_checksums, fields_end, index_at, checksums_at, blocks_at, .. } = layout
  stored = if has_checksums {
    Checksums { header: bytes.load_le32(fields_end), segments: bytes[checksums_at..blocks_at] }
  } else {
    none
  }

  Sections { index: bytes[index_at..checksums_at], checksums: stored, blocks: bytes[blocks_at..] }
}

fn Header.segments(self, sections: Sections) -> Segments {
  Segments { distances: @distances, restart_interval: @restart_interval, size: @size, sections }
}

// Returns the whole save at the front of a log, or as much of it as there is. This goes by a header
// that hasn't been checked yet, so the result still has to be loaded.
pub fn front_of(log: [u8]) -> [u8] fails Damaged {
  claim if succeeds { result == replay.front(log) and result.get(3) == version }
  claim if fails { replay.first_save(log) is none }

  header = read_header(log)
  if log[version_at] == unchecked_version { fail :unknown_version(unchecked_version) }
  log.first_items(header.layout().end)
}

// Checks the header's fields against the checksum that follows them.
fn check_fields(bytes: [u8], fields_end: Int) fails Damaged {
  require 0 <= fields_end <= bytes.size

  checksum = bytes.le32(fields_end) else fail :truncated
  if checksum != checksums.of_header(bytes[..fields_end]) { fail :bad_header }
}

fn read_header(bytes: [u8]) -> Header fails Damaged {
  claim if succeeds { result.is_read_from(bytes) } else { meaning.parse(bytes) is none }
  claim if fails { meaning.parse(replay.front(bytes)) is none }

  if not bytes.starts_with(magic) { fail :not_a_stream }
  if bytes.get(version_at) is some(number) and number != version and number != unchecked_version {
    fail :unknown_version(number)
  }

  if bytes.size < distances_at { fail :truncated }

  size = Size.of(bytes.load_le64(save_layout.size_at)) else fail :bad_header
  blocks_size = Size.of(bytes.load_le64(save_layout.blocks_size_at)) else fail :bad_header
  restart_interval =
    RestartInterval.of(bytes.load_le32(save_layout.restart_interval_at)) else fail :bad_header
  distance_count = bytes[save_layout.distance_count_at]
  if distance_count > max_distances { fail :bad_header }

  // A block takes at least a byte. Without this, a few bytes could make a read ask for any amount
  // of memory.
  if size.ceil_div(block_size) > blocks_size { fail :bad_header }

  var distances = List<Distance>()
  for i in 0..distance_count {
    invariant distances.size == i
      and every n in 0..i { distances[n] == meaning.distance_at(bytes, n) }

    distance = bytes.le32(distances_at + distance_size * i) else fail :truncated
    distances.push(Distance.of(distance) else fail :bad_header)
  }

  Header { size, blocks_size, restart_interval, distances }
}
