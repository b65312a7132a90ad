import file_details
import sim
import system { FakeDisk }

const path: Path = "test/log"

// Hears how many readings the recorder has said are on disk, and outlives its crashes.
port Witness {
  confirm(count: Int)
}

shared type Tally { confirmed: Int = 0 }

Tally is Witness {
  fn confirm(edit self, count: Int) { @confirmed = count }
}

with Witness = Tally {}, Fs, Disk, FileInfo, FileControl = FakeDisk.new()

// Carries on from the log until there are `size` readings, with a day that has three of them.
fn count_to(size: Int) {
  var recorder = Recorder.start("test")
  expect recorder.saved >= Witness.confirmed
  while recorder.saved < size {
    recorder.record(F64(recorder.saved))
    Witness.confirm(recorder.saved)
    if recorder.saved % 3 == 0 { recorder.replace_log() }
  }
}

fn expect_counter(size: Int) {
  recovery = Stream.recover(io.read(path))
  expect recovery.ending == :complete
  expect recovery.stream.read(0, recovery.stream.size) == List.filled_by(size, i => F64(i))
}

test "a recorder loses no reading that it confirmed, whatever fails" {
  simulate(() => sim.with_crashes(() => {
    count_to(5) catch _ {}
  }))

  Disk.restart(Sim.below(9))
  count_to(8)
  expect_counter(8)
}

test "nor does it when it adds a distance" {
  count_to(1)
  simulate(() => sim.with_crashes(() => {
    add_and_record() catch _ {}
  }))

  Disk.restart(Sim.below(9))
  confirmed = Witness.confirmed
  recorder = Recorder.start("test")
  expect recorder.saved >= confirmed
  expect confirmed == 1 or recorder.stream.options.distances.has(60)
  _ = take recorder
  count_to(8)
  expect_counter(8)
}

fn add_and_record() {
  var recorder = Recorder.start("test")
  expect recorder.saved >= Witness.confirmed
  recorder.add_distance(60)
  if recorder.saved > 1 { return }
  recorder.record(1.0)
  Witness.confirm(2)
}

test "it cuts off a torn update, and keeps a copy of a log that it can't trust" {
  count_to(2)
  (extra, is_kept) = each((10, false), (40, true))
  io.save(path, io.read(path) + List.filled(extra, u8(0)))
  count_to(5)
  expect_counter(5)
  expect io.exists("test/untrusted-1") == is_kept
}

test "a second recorder can't start until the first has ended" {
  var first = Recorder.start("test")
  expect Recorder.start("test") fails io.Error { reason: :busy, .. }
  for reading in [0.0, 1.0, 2.0] { first.record(reading) }
  first.replace_log()
  first.record(3.0)

  files = Fs.files
  expect Recorder.start("test") fails io.Error { reason: :busy, .. }
  expect Fs.files == files

  _ = take first
  count_to(5)
  expect_counter(5)
}

type Slot = Int where 0 <= it <= 1
type Call = start | stop | record | replace_log | add_distance

// If there's a `fault`, the disk lets that many of the call's changes through, and fails the next.
type Fault = Int where 0 <= it <= 4
data Step { slot: Slot, call: Call, fault: Fault? }

fn Call.make(self, edit slot: Recorder?, reading: F64) {
  if self == :start { slot = Recorder.start("test") }
  if self == :stop { slot = none }
  edit recorder = slot else return
  if self == :record { recorder.record(reading) }
  if self == :replace_log { recorder.replace_log() }
  if self == :add_distance { recorder.add_distance(60) }
}

fn logged() -> List<F64> {
  stream = Stream.recover(io.read(path)).stream
  stream.read(0, stream.size)
}

test "however recorders take turns and fail, the log has each confirmed reading" (
  steps: List<Step>,
) {
  var slots: List<Recorder?> = [Recorder.start("test"), none], confirmed = List<F64>()

  // A recorder has the folder from a call that succeeds, until it stops or one of its calls fails.
  var owner: Slot? = 0
  for number, Step { slot, call, fault } in steps {
    if call != :start and slots[slot] is none { continue }

    Fs.failing_changes = if fault is some(count) { [count] } else { [] }
    has_succeeded = {
      call.make(edit slots[slot], F64(number))
      true
    } catch _ {
      false
    }

    Fs.failing_changes = []
    if call == :stop or (call != :start and not has_succeeded) {
      if owner == slot { owner = none }
    } else if has_succeeded {
      expect owner is none or (owner == slot and call != :start)
      owner = slot
      if call == :record { confirmed.push(F64(number)) }
    } else {
      expect owner is not none or fault is not none
    }

    expect logged().filter(reading => confirmed.has(reading)) == confirmed
  }
}

// Returns how many readings it confirmed.
fn record_twice() -> Int {
  var recorder = Recorder.start("test") catch _ { return 0 }
  for count in 0..2 {
    recorder.record(1.0) catch _ { return count }
  }

  2
}

test "so it has when they all start at once, in a new folder" {
  counts = simulate(() => tasks.map([0, 1, 2], _ => record_twice()))
  expect Recorder.start("test").saved >= counts.sum()
}

test "after a failed call, a program can start again while it still has the old recorder" {
  var slot: Recorder? = Recorder.start("test")
  Call.record.make(edit slot, 0.0)
  Fs.failing_changes = [0]
  expect each(Call.record, :replace_log, :add_distance).make(edit slot, 9.0) fails io.Error(_)
  Call.start.make(edit slot, 0.0)
  Call.record.make(edit slot, 1.0)
  expect_counter(2)
}

test "so it can if there was no room for a distance" {
  distances = List.filled_by(127, i => Distance(100 + i))
  io.make_folders("test")
  io.save(path, Stream.new(floatstream.Options { distances }).to_bytes())
  var recorder = Recorder.start("test")
  expect recorder.add_distance(60) fails floatstream.TooManyDistances {}
  recorder = Recorder.start("test")
  recorder.record(0.0)
  expect_counter(1)
}

test "or the old one can carry on, with the reading that it failed to write" {
  var recorder = Recorder.start("test")
  Fs.failing_changes = [0]
  expect recorder.record(0.0) fails io.Error(_)
  recorder.record(1.0)
  expect_counter(2)
  expect Recorder.start("test") fails io.Error { reason: :busy, .. }
}

test "but not once another has recorded" {
  var first = Recorder.start("test")
  Fs.failing_changes = [0]
  expect first.replace_log() fails io.Error(_)

  var second = Recorder.start("test")
  second.record(0.0)
  expect first.replace_log() fails io.Error { reason: :busy, .. }
  _ = take second
  expect first.replace_log() fails StartAgain {}
  expect first.record(0.0) fails StartAgain {}
  expect_counter(1)
}

// Returns what's in each of the folder's files, other than the log and unfinished saves.
fn copies() -> List<List<u8>> {
  names = io.list_names("test").filter(name => name != "log" and not name.starts_with("."))
  names.map(name => io.read("test/{name}"))
}

fn add_zeros(count: Int) { io.save(path, io.read(path) + List.filled(count, u8(0))) }

fn record_all(readings: [F64]) {
  var recorder = Recorder.start("test")
  for reading in readings { recorder.record(reading) }
}

test "each untrusted log gets a copy of its own, and only one" {
  record_all(List.filled_by(100, i => F64(i)))
  var first = io.read(path)
  first[75] ^= 1
  io.save(path, first)
  expect Recorder.start("test").saved == 0
  record_all([1.0])

  add_zeros(32)
  second = io.read(path)
  for _ in 0..3 { record_all([]) }
  expect (first.size, second.size) == (3249, 113)
  expect copies() == [first, second]
}

// Few accidents are possible, so that the same bytes come up again.
type Place = Int where 1 <= it <= 3
type Event = record | replace_log | zeros(Place) | flip(Place) | restore(Place) | move_away(Place)

fn can_recover(log: [u8]) -> Bool {
  _ = Stream.recover(log) catch _ { return false }
  true
}

fn kept_files() -> Map<Text, List<u8>> {
  var files = Fs.files
  files.retain((name, _) => name != "test/log")
  files
}

test "whatever befalls the folder, a start keeps every copy, and adds one just for new bytes" (
  events: List<Event>,
) {
  record_all([0.0])
  for event in events {
    match event {
      :record => record_all([1.0])
      :replace_log => {
        var recorder = Recorder.start("test")
        recorder.replace_log()
      }

      :zeros(count) => add_zeros(24 * count)
      :flip(back) => {
        var bytes = io.read(path)
        bytes[bytes.size - back] ^= 1
        if can_recover(bytes) { io.save(path, bytes) }
      }

      :restore(number) => if copies().get(number - 1) is some(bytes) { io.save(path, bytes) }
      :move_away(number) => if kept_files().keys().get(number - 1) is some(name) {
        _ = Fs.files.swap_remove(name)
      }
    }

    (before, log) = (kept_files(), io.read(path))
    is_new = Stream.recover(log).ending == :untrusted and not before.values().has(log)
    record_all([])
    after = kept_files()
    expect before.all((name, bytes) => after.get(name) == bytes)
    expect after.size == before.size + Int(is_new)
    expect after.values().has(log) or not is_new
  }
}

test "a copy is on disk before its log is cut, whatever fails" {
  record_all([0.0])
  add_zeros(32)
  first = io.read(path)
  record_all([])
  add_zeros(1)
  second = io.read(path)

  simulate(() => sim.with_crashes(() => {
    record_all([1.0]) catch _ {}
  }))

  Disk.restart(Sim.below(9))
  expect copies().has(second) or io.read(path) == second
  record_all([])
  expect copies()[..2] == [first, second]
  expect copies().count(bytes => bytes == second) == 1
}

test "so it is if an earlier start made the copy, but didn't sync its name" {
  record_all([0.0])
  add_zeros(32)
  log = io.read(path)
  io.save("test/unnamed", log)
  io.rename("test/unnamed", "test/untrusted-1", durable: false)
  record_all([])
  Disk.restart(each(0..9))
  expect io.read("test/untrusted-1") == log
}

test "only its owner can read a copy" {
  record_all([1.0])
  file_details.chmod(path, each(0o600, 0o644))
  add_zeros(32)
  record_all([])
  expect (try file_details.metadata("test/untrusted-1", true)).mode & 0o777 == 0o600
}
