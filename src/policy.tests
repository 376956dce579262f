// The stints are written oldest first, with an x for each that's marked.
fn adapts(stints: Str, at_least: Size, of_last: Window) -> Bool {
  var history = History.new()
  for stint in stints.bytes {
    history.begin_stint()
    if stint == 'x' { history.mark() }
  }

  Policy.adaptive.acts_early(history, Habit { at_least, of_last })
}

test adapts {
  "", 2, 3       => false
  "", 0, 3       => true
  "x", 2, 3      => false
  "xx", 2, 3     => true
  "x.x", 2, 3    => true
  "xxxx..", 2, 3 => false
}

test "the longest window holds 64 stints" {
  expect adapts("x" + ".".repeat(63), 1, 64)
  expect not adapts("x" + ".".repeat(64), 1, 64)
  expect adapts("x".repeat(100), 64, 64)
}
