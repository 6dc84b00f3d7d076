// How the scripts in test/ check a rule, and time a render.
import ../divergent { Frame, Kernel, render }

// Ends the script with a failure, unless the rule holds.
pub fn check(holds: Bool, rule: Str) {
  if not holds { panic("it should be true that {rule}") }
}

// The scripts run side by side, so only the quickest of several renders counts.
pub type Stopwatch { pub readonly quickest: Duration = 1h, tries: Size = 0 }

pub fn Stopwatch.new() -> Stopwatch { Stopwatch {} }

pub fn Stopwatch.render(edit self, kernel: Kernel, width: Int, height: Int) -> Frame {
  start = Clock.monotonic()
  frame = render(kernel, width, height)
  @quickest = min(@quickest, Clock.monotonic() - start)
  @tries += 1
  frame
}

// A render that takes this long isn't just unlucky.
const hopeless = 9s

// Whether it's worth another try at a render that should take no longer than `allowed`.
pub fn Stopwatch.should_try(self, most_tries: Size, allowed: Duration) -> Bool {
  @tries == 0 or (@tries < most_tries and allowed < @quickest <= hopeless)
}
