// Adds up one picker's run: how long it took to fill, and how long it was wrong.
import ./service { Time }

// What's wrong with a picker at one time. A picker that's off has no faults.
pub data Faults {
  is_missing: Bool = false,  // some service within reach has no good entry
  is_stale: Bool = false,    // some entry isn't good
  is_doubled: Bool = false,  // two entries have names that would clash
}

// `took` is none if it never ended.
pub data Fill { from: Time, took: Duration? }

pub type Score {
  pub readonly now: Time = 0s,  // everything before this has been counted
  pub readonly missing: Duration = 0s,
  pub readonly stale: Duration = 0s,
  pub readonly doubled: Duration = 0s,
  pub readonly wrong: Duration = 0s,
  pub readonly ended: List<Fill> = [],
  pub readonly filling: List<Time> = [],  // when each fill that's under way began
}
  // No time is counted twice, and the time in which a picker was wrong has a reason.
  claim 0s <= @missing <= @wrong and 0s <= @stale <= @wrong and 0s <= @doubled <= @wrong
  claim @wrong <= @now and @wrong <= @missing + @stale + @doubled

pub fn Score.new() -> Score { Score {} }

// Counts the time up to `until`, throughout which the picker had these faults. A fill ends only
// here, so nothing that comes and goes within an instant can end one.
pub fn Score.pass(edit self, until: Time, faults: Faults) {
  require @now <= until
  spec length = until - (old @now)
  claim @now == until
  claim @missing == old @missing + if faults.is_missing { length } else { 0s }
  claim @stale == old @stale + if faults.is_stale { length } else { 0s }
  claim @doubled == old @doubled + if faults.is_doubled { length } else { 0s }
  claim @wrong == old @wrong + if faults == Faults {} { 0s } else { length }
  claim if faults.is_missing or length == 0s {
    @ended == old @ended and @filling == old @filling
  } else {
    @filling.is_empty()
      and @ended == old @ended + (old @filling).map(from => Fill { from, took: old @now - from })
  }

  if until == @now { return }
  elapsed = until - @now
  if faults.is_missing {
    @missing += elapsed
  } else {
    @ended.append(@filling.map(from => Fill { from, took: @now - from }))
    @filling.clear()
  }

  if faults.is_stale { @stale += elapsed }
  if faults.is_doubled { @doubled += elapsed }
  if faults.is_missing or faults.is_stale or faults.is_doubled { @wrong += elapsed }
  @now = until
}

// Starts at one instant are one fill.
pub fn Score.start_fill(edit self) {
  if @filling.last() != @now { @filling.push(@now) }
}

// A fill that began in this very instant isn't one.
pub fn Score.lose_power(edit self) {
  claim every fill in @ended { fill.took is none or (old @ended).has(fill) }

  @ended.append(@filling.filter(from => from < @now).map(from => Fill { from, took: none }))
  @filling.clear()
}

// All of the fills in order of time, if the run ends now.
pub fn Score.fills(self) -> List<Fill> {
  claim every from in @filling { result.has(Fill { from, took: none }) }

  @ended + @filling.map(from => Fill { from, took: none })
}
