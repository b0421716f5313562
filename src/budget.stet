// How much searching the user allows.

pub type Budget {
  deadline: MonotonicTime,
  pub readonly max_steps: Size?,
  pub readonly steps: Size = 0,
  pub readonly is_spent: Bool = false,
}
  claim if @max_steps is some(most) { @steps <= most }

pub fn Budget.new(time: Duration, max_steps: Size?) -> Budget {
  Budget { deadline: Clock.monotonic() + time, max_steps }
}

// Pays for one step, or returns false if the budget has run out.
pub fn Budget.spend(edit self) -> Bool {
  claim result == not @is_spent

  if @steps == @max_steps or Clock.monotonic() >= @deadline { @is_spent = true }
  if not @is_spent { @steps += 1 }
  not @is_spent
}
