// Records a reading a minute in a log that survives a crash. README.md shows this too.

import floatstream { Distance, Recovery, Stream }
import io
import tasks

const minutes_per_day = 1440

// The first `saved` readings are on disk, in the first `used` bytes of the log.
type Recorder { path: Path, stream: Stream, saved: Size, used: Size }

// Starts again from what's in the folder's log, or begins one.
fn Recorder.start(folder: Path) -> Recorder {
  path: Path = "{folder}/log"
  io.make_folders(folder)
  if not io.exists(path) { io.save(path, Stream.new().to_bytes()) }
  bytes = io.read(path)
  Recovery { stream, used, ending } = Stream.recover(bytes)
  if ending == :untrusted { io.save("{folder}/untrusted", bytes) }  // Keep it, to investigate.
  Recorder { path, saved: stream.size, stream, used }
}

// Call this each minute. The reading is on disk when it returns.
fn Recorder.record(edit self, reading: F64) {
  @stream.append(reading)
  var log = io.open_appender(@path)
  log.cut_to(@used)  // A crash may have left part of an update.
  log.add(@stream.update_from(@saved))
  log.sync()
  (@saved, @used) = (@stream.size, log.size)
}

// Call this each day. If it fails, start again, since the file may or may not have been replaced.
fn Recorder.replace_log(edit self) {
  bytes = @stream.to_bytes()
  io.save(@path, bytes)  // A crash leaves either the old log or the new one.
  (@saved, @used) = (@stream.size, bytes.size)
}

// The old log can't take the stream's updates after this. If it fails, start again.
fn Recorder.add_distance(edit self, distance: Distance) {
  @stream.add_distance(distance)
  @replace_log()
}

fn main() {
  var recorder = Recorder.start("load")
  recorder.add_distance(60)  // An hourly job has been switched on.
  loop {
    recorder.record(20.5)
    if recorder.saved % minutes_per_day == 0 { recorder.replace_log() }
    _ = tasks.sleep(1m)
  }
}
