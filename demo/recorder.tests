import sim
import system { FakeDisk }

const path: Path = "test/log"

// Hears how many readings the recorder has said are on disk, and outlives its crashes.
port Witness {
  confirm(count: Int)
}

shared type Tally { confirmed: Int = 0 }

Tally is Witness {
  fn confirm(edit self, count: Int) { @confirmed = count }
}

with Witness = Tally {}, Fs, Disk, FileInfo, FileControl = FakeDisk.new()

// Carries on from the log until there are `size` readings, with a day that has three of them.
fn count_to(size: Int) {
  var recorder = Recorder.start("test")
  expect recorder.saved >= Witness.confirmed
  while recorder.saved < size {
    recorder.record(F64(recorder.saved))
    Witness.confirm(recorder.saved)
    if recorder.saved % 3 == 0 { recorder.replace_log() }
  }
}

fn expect_counter(size: Int) {
  recovery = Stream.recover(io.read(path))
  expect recovery.ending == :complete
  expect recovery.stream.read(0, recovery.stream.size) == List.filled_by(size, i => F64(i))
}

test "a recorder loses no reading that it confirmed, whatever fails" {
  simulate(() => sim.with_crashes(() => {
    count_to(5) catch _ {}
  }))

  Disk.restart(Sim.below(9))
  count_to(8)
  expect_counter(8)
}

test "nor does it when it adds a distance" {
  count_to(1)
  simulate(() => sim.with_crashes(() => {
    add_and_record() catch _ {}
  }))

  Disk.restart(Sim.below(9))
  confirmed = Witness.confirmed
  recorder = Recorder.start("test")
  expect recorder.saved >= confirmed
  expect confirmed == 1 or recorder.stream.options.distances.has(60)
  count_to(8)
  expect_counter(8)
}

fn add_and_record() {
  var recorder = Recorder.start("test")
  expect recorder.saved >= Witness.confirmed
  recorder.add_distance(60)
  if recorder.saved > 1 { return }
  recorder.record(1.0)
  Witness.confirm(2)
}

test "it cuts off a torn update, and keeps a copy of a log that it can't trust" {
  count_to(2)
  (extra, is_kept) = each((10, false), (40, true))
  io.save(path, io.read(path) + List.filled(extra, u8(0)))
  count_to(5)
  expect_counter(5)
  expect io.exists("test/untrusted") == is_kept
}

test "a second recorder can't start until the first has ended" {
  var first = Recorder.start("test")
  expect Recorder.start("test") fails io.Error { reason: :busy, .. }
  for reading in [0.0, 1.0, 2.0] { first.record(reading) }
  first.replace_log()
  first.record(3.0)

  files = Fs.files
  expect Recorder.start("test") fails io.Error { reason: :busy, .. }
  expect Fs.files == files

  _ = take first
  count_to(5)
  expect_counter(5)
}
