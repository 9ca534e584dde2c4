// Turns one viewer's estimates into a budget, which falls at once, but only rises again when the
// bandwidth has lasted.

import ./video { Bitrate, Milliseconds }

const max_holds_to_wait = 4
const holds_to_forget = 30

// An estimate that was below the total of the viewer's targets. Reports carry no time, so it has no
// date until the next tick.
pub data Setback {
  // How long a trial has to last until this is forgotten.
  holds_to_wait: u8,
  date: Milliseconds? = none,
  // Whether the end of a trial has changed the viewer's targets since.
  has_recovered: Bool = false,
} where 1 <= holds_to_wait <= max_holds_to_wait

// A run of estimates that are all above the budget. It's dated as a setback is.
pub data Trial { lowest: Bitrate, date: Milliseconds? = none }

pub type Bandwidth {
  pub readonly hold: Milliseconds,
  pub readonly estimate: Bitrate = 0,
  pub readonly budget: Bitrate = 0,
  // Whether a rise needs a trial. With a hold, that's so from the first setback on.
  pub readonly needs_trials: Bool = false,
  // The latest one, until it's forgotten.
  pub readonly setback: Setback? = none,
  pub readonly trial: Trial? = none,
}
  // **Budget.** It's the last estimate, or else it's lower, and a trial is running to raise it.
  claim if @trial is some(trial) {
    @budget < trial.lowest <= @estimate
  } else {
    @budget == @estimate
  }
  claim if @needs_trials { @hold > 0 } else { @trial is none }
  claim every pub method { @hold == old @hold }

pub fn Bandwidth.new(hold: Milliseconds) -> Bandwidth {
  claim result.hold == hold and result.budget == 0 and not result.needs_trials

  Bandwidth { hold }
}

fn Bandwidth.holds_to_wait(self) -> u8 { @setback?.holds_to_wait else 1 }

// Whether this could be `before` after an estimate. That becomes the budget, or else it starts a
// trial or joins the one that's running.
pub spec fn Bandwidth.follows_report(self, before: Bandwidth, estimate: Bitrate) -> Bool {
  if @hold != before.hold or @estimate != estimate { return false }
  if before.needs_trials and not @needs_trials { return false }
  if estimate <= before.budget or not before.needs_trials { return @budget == estimate }

  @budget == before.budget
    and @trial is some(trial)
    and trial.lowest == min(before.trial?.lowest else estimate, estimate)
    and trial.date == before.trial?.date
}

pub fn Bandwidth.report(edit self, estimate: Bitrate, is_setback: Bool) {
  proved require not is_setback or estimate < @budget
  claim @follows_report(old self, estimate)
  claim @needs_trials == (old @needs_trials or (is_setback and @hold > 0))

  if is_setback and @hold > 0 {
    factor: u8 = if @setback?.has_recovered == true { 2 } else { 1 }
    @setback = Setback { holds_to_wait: min(factor * @holds_to_wait(), max_holds_to_wait) }
    @needs_trials = true
  }

  @estimate = estimate
  if estimate <= @budget or not @needs_trials {
    @budget = estimate
    @trial = none
  } else if edit @trial is some(trial) {
    trial.lowest = min(trial.lowest, estimate)
  } else {
    @trial = Trial { lowest: estimate }
  }
}

// Whether this could be `before` after a tick. A trial ends no sooner than one hold after its date,
// and no later than four.
pub spec fn Bandwidth.follows_tick(self, before: Bandwidth, now: Milliseconds) -> Bool {
  if @hold != before.hold or @estimate != before.estimate { return false }
  if @needs_trials != before.needs_trials { return false }

  trial = before.trial else return @budget == before.budget
  date = min(trial.date else now, now)
  if @budget == before.budget {
    now - date < 4 * @hold and @trial?.lowest == trial.lowest and @trial?.date == date
  } else {
    now - date >= @hold
      and @budget == trial.lowest
      and (@trial is none or (@trial?.lowest == @estimate and @trial?.date == now))
  }
}

// Forgets an old setback, and returns whether a trial then ends, which raises the budget.
pub fn Bandwidth.tick(edit self, now: Milliseconds, has_targets: Bool) -> Bool {
  claim @follows_tick(old self, now) and result == (@budget > old @budget)

  if edit @setback is some(setback)
      and age(edit setback.date, now) >= holds_to_forget * i128(@hold) {
    @setback = none
  }

  wait = i128(@hold) * if has_targets { @holds_to_wait() } else { 1 }
  edit trial = @trial else return false
  if age(edit trial.date, now) < wait { return false }

  @budget = trial.lowest
  @trial = if @estimate > @budget { Trial { lowest: @estimate, date: now } } else { none }
  true
}

// Call it when the end of a trial has changed the viewer's targets.
pub fn Bandwidth.note_recovery(edit self) {
  if edit @setback is some(setback) { setback.has_recovered = true }
}

// Returns the time since `date`, which first becomes `now` if it's missing, or is later than that.
fn age(edit date: Milliseconds?, now: Milliseconds) -> Milliseconds {
  start = min(date else now, now)
  date = start
  now - start
}
