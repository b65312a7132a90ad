#!/bin/sh
# Runs the README's recorder on real files, and in several processes at once.
set -e
mkdir -p tmp
work=$(mktemp -d "$PWD/tmp/recorder.XXXXXX")
trap 'rm -rf "$work"' EXIT

# This main takes its steps from its arguments. It ends with 75 if the folder is busy, and with 65 if
# the first segment of the log is damaged.
sed '/^fn main/,$d' demo/recorder.stet > "$work/main.stet"
cat >> "$work/main.stet" <<'END'
// This waits for half a minute at most, so that it can't outlive the script for long.
fn pause() {
  io.save("paused", [])
  for _ in 0..3000 { if io.exists("paused") { _ = tasks.sleep(10ms) } }
}

fn main() -> u8 {
  take_steps() catch floatstream.Damaged.bad_segment(0) {
    if Env.args().any(step => step == "pause") { pause() }
    return 65
  }
}

fn take_steps() -> u8 {
  var recorder = Recorder.start("load") catch io.Error { reason: :busy, .. } { return 75 }
  for step in Env.args() {
    if step.to_float() is some(reading) { recorder.record(reading) }
    if step == "replace" { recorder.replace_log() }
    if step == "show" {
      Recovery { stream, ending, .. } = Stream.recover(io.read("load/log"))
      Console.print("{stream.read(0, stream.size)} {ending.name}")
    }

    if step == "pause" { pause() }
  }

  0
}
END
stet build "$work/main.stet" -o "$work/recorder"
cd "$work"

wait_for_pause() { timeout 30 sh -c 'until test -e paused; do sleep 0.05; done'; }

expect_busy() {
  before=$(cksum load/*)
  timeout 10 ./recorder 9 && status=0 || status=$?
  test $status = 75 || { echo "a second recorder ended with $status"; exit 1; }
  test "$(cksum load/*)" = "$before"
}

# A second recorder is kept out until the first is killed.
./recorder pause 1 2 3 replace 4 pause &
first=$!
trap 'kill -9 $first 2> /dev/null || true; rm -rf "$work"' EXIT
wait_for_pause
expect_busy
rm paused
wait_for_pause
expect_busy
kill -9 $first
wait $first 2> /dev/null || true
trap 'rm -rf "$work"' EXIT
test "$(./recorder 5 show)" = "[1, 2, 3, 4, 5] complete"

# The copy of a private log is private.
rm -r load
umask 022
./recorder 1
chmod 600 load/log
head -c 32 /dev/zero >> load/log
./recorder
cmp load/log load/untrusted-1
test "$(ls -l load/untrusted-1 | cut -c 1-10)" = -rw------- || { ls -l load; exit 1; }

flip_last_bit() {
  byte=$(tail -c 1 load/log | od -An -tu1)
  printf "\\$(printf %o $((byte ^ 1)))" | dd of=load/log bs=1 seek=65 conv=notrunc 2> /dev/null
}

# A start that fails on a damaged save changes nothing, and frees the folder while it's running.
rm -r load paused
./recorder 1 replace
test "$(wc -c < load/log)" = 66
flip_last_bit
before=$(cksum load/*)
./recorder pause &
first=$!
trap 'kill -9 $first 2> /dev/null || true; rm -rf "$work"' EXIT
wait_for_pause
./recorder && status=0 || status=$?
test $status = 65 || { echo "a second start ended with $status"; exit 1; }
rm paused
wait $first && status=0 || status=$?
trap 'rm -rf "$work"' EXIT
test $status = 65 || { echo "the first start ended with $status"; exit 1; }
test "$(cksum load/*)" = "$before"
flip_last_bit
test "$(./recorder 2 show)" = "[1, 2] complete"
