// How the benchmarks and the trials refuse their arguments.

// `expected` says what the arguments should have been.
pub data Usage { expected: Text }

pub Usage is Shown {
  fn text(self) -> Text { @expected }
}
