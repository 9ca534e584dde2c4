// Turns one viewer's estimates into a budget, which falls at once, but only rises again when the
// bandwidth has lasted.

import ./video { Bitrate, Milliseconds }

// A run of estimates that are all above the budget. Reports carry no time, so it has no date until
// the next tick.
pub data Trial { lowest: Bitrate, date: Milliseconds? = none }

pub type Bandwidth {
  pub readonly hold: Milliseconds,
  pub readonly estimate: Bitrate = 0,
  pub readonly budget: Bitrate = 0,
  // Whether a rise needs a trial. With a hold, that's so from the first setback on.
  pub readonly needs_trials: Bool = false,
  pub readonly trial: Trial? = none,
}

pub fn Bandwidth.new(hold: Milliseconds) -> Bandwidth { Bandwidth { hold } }

// A setback is an estimate below the total of the viewer's targets.
pub fn Bandwidth.report(edit self, estimate: Bitrate, is_setback: Bool) {
  if is_setback and @hold > 0 { @needs_trials = true }

  @estimate = estimate
  if estimate <= @budget or not @needs_trials {
    @budget = estimate
    @trial = none
  } else if edit @trial is some(trial) {
    trial.lowest = min(trial.lowest, estimate)
  } else {
    @trial = Trial { lowest: estimate }
  }
}

// Returns whether a trial has ended, which raises the budget.
pub fn Bandwidth.tick(edit self, now: Milliseconds) -> Bool {
  edit trial = @trial else return false
  if age(edit trial.date, now) < @hold { return false }

  @budget = trial.lowest
  @trial = if @estimate > @budget { Trial { lowest: @estimate, date: now } } else { none }
  true
}

// Returns the time since `date`, which first becomes `now` if it's missing, or is later than that.
fn age(edit date: Milliseconds?, now: Milliseconds) -> Milliseconds {
  start = min(date else now, now)
  date = start
  now - start
}
