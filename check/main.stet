// Runs random trials in a built program, which has the real vector instructions.
//
// Its arguments are the first seed, and how many to try.

import ./log_trial
import ./trial
import ./usage { Usage }

const bad_arguments = Usage { expected: "the arguments are a first seed and a number of trials" }

fn main() -> u8 {
  [first_text, count_text] = Env.args() else fail bad_arguments
  first = first_text.to_int() else fail bad_arguments
  count = count_text.to_int() else fail bad_arguments
  for seed in first..first + count {
    // One stream in eight is long enough for the default restart interval, and for many pages.
    max_size = if seed % 8 == 0 { 40_000 } else { 5000 }
    {
      trial.run(u64.wrap(seed), max_size, 6)
      log_trial.run(u64.wrap(seed), max_size, 6)
    } catch e {
      Log.line("seed {seed} failed: {e}")
      return 1
    }
  }

  0
}
