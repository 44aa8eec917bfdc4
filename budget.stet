// Counts a solver's steps, and stops it at a limit.

must not panic

import ./failures { Unfinished }

// The most steps that a Size can count. They'd take years, so it stands in for no limit at all.
pub const most_steps = Size.largest()

pub type Budget { pub readonly limit: Size, pub readonly spent: Size }
  claim @spent <= @limit

pub fn Budget.new(limit: Size?) -> Budget { Budget { limit: limit else most_steps, spent: 0 } }

// Pays for one step from `node`.
pub fn Budget.spend(edit self, node: Size) fails Unfinished {
  claim fails == (@limit == old @spent)
  claim @limit == old @limit and @spent == old @spent + if succeeds { 1 } else { 0 }

  if @spent >= @limit { fail Unfinished { steps: @spent, node } }
  @spent += 1
}
