// Records a reading a minute in a log that survives a crash. README.md shows this too.

import floatstream { Distance, Recovery, Stream }
import io
import tasks

const minutes_per_day = 1440

// The first `saved` readings are on disk, in the first `used` bytes of the log.
type Recorder { folder: Path, lock: io.Lock?, stream: Stream, saved: Size, used: Size }

// A call failed, and the log is no longer as this recorder left it.
data StartAgain {}

// Starts again from what's in the folder's log, or begins one. If another recorder has the folder,
// this fails with an `io.Error` whose reason is `:busy`.
fn Recorder.start(folder: Path) -> Recorder {
  path: Path = "{folder}/log"
  io.make_folders(folder)
  lock = io.lock("{folder}/", 0s)
  if not io.exists(path) { io.save(path, Stream.new().to_bytes()) }
  bytes = io.read(path)
  Recovery { stream, used, ending } = Stream.recover(bytes)
  if ending == :untrusted { keep_copy(folder, bytes) }
  Recorder { folder, lock, saved: stream.size, stream, used }
}

// Keeps an untrusted log to investigate, unless there's a copy of these very bytes already.
fn keep_copy(folder: Path, bytes: [u8]) {
  for entry in io.list(folder) {
    path: Path = "{folder}/{entry.name}"
    is_like = entry.name.starts_with("untrusted") and entry.stat.size == bytes.size

    // The start that made it may have been killed before its name was on disk.
    if is_like and io.read(path) == bytes { return io.sync_parent(path) }
  }

  var number = 1
  while io.exists("{folder}/untrusted-{number}") { number += 1 }
  io.save_new_private("{folder}/untrusted-{number}", bytes)
}

// Each call takes the lock out, and puts it back only if it succeeds. So a failure frees the folder
// for a new start, and this recorder has to resume before it can do more.
fn Recorder.resume_and_take_lock(edit self) -> io.Lock? {
  if @lock is none { @resume() }
  @lock.take()
}

// Starts again from the log, and adds the readings that weren't written. That has to give this
// recorder's stream, or else the log has changed.
fn Recorder.resume(edit self) {
  var again = Recorder.start(@folder)
  again.stream.extend_bits(@stream.read_bits(@saved, @stream.size))
  if again.stream.to_bytes() != @stream.to_bytes() { fail StartAgain {} }
  self = again
}

// Call this each minute. The reading is on disk when it returns. If it fails, the recorder has
// still taken the reading, so don't pass it again.
fn Recorder.record(edit self, reading: F64) {
  @stream.append(reading)
  lock = @resume_and_take_lock()
  var log = io.open_appender("{@folder}/log")
  log.cut_to(@used)  // A crash may have left part of an update.
  log.add(@stream.update_from(@saved))
  log.sync()
  (@lock, @saved, @used) = (lock, @stream.size, log.size)
}

// Call this each day. If it fails, start again, since the file may or may not have been replaced.
fn Recorder.replace_log(edit self) {
  lock = @resume_and_take_lock()
  bytes = @stream.to_bytes()
  io.save("{@folder}/log", bytes)  // A crash leaves either the old log or the new one.
  (@lock, @saved, @used) = (lock, @stream.size, bytes.size)
}

// The old log can't take the stream's updates after this. If it fails, start again.
fn Recorder.add_distance(edit self, distance: Distance) {
  // Resuming has to come first, while the stream still has the log's options. The lock stays out
  // until the distance is added, so that a refusal frees the folder as any failure does.
  lock = @resume_and_take_lock()
  @stream.add_distance(distance)
  @lock = lock
  @replace_log()
}

fn main() {
  var recorder = Recorder.start("load")
  recorder.add_distance(60)  // An hourly job has been switched on.
  loop {
    recorder.record(20.5)
    if recorder.saved % minutes_per_day == 0 { recorder.replace_log() }
    _ = tasks.sleep(1m)
  }
}
