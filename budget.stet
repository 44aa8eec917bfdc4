// Counts a solver's steps, and stops it at a limit.

must not panic

import ./failures { Unfinished }

// The most steps that a Size can count. They'd take years, so it stands in for no limit at all.
pub const most_steps = Size.largest()

pub type Budget {
  pub readonly limit: Size,
  pub readonly spent: Size,
  pub readonly has_refused: ProofOnly<Bool>,
}
  claim @spent <= @limit

pub fn Budget.new(limit: Size?) -> Budget {
  Budget { limit: limit else most_steps, spent: 0, has_refused: proof_only(false) }
}

// The steps that have been asked for: those that were paid for, and the one that was refused, if
// any. The bounds on steps count that one too, so they show that a budget as large never runs out.
pub spec fn Budget.asked(self) -> Int { @spent + Int(@has_refused) }

// Pays for one step from `node`.
pub fn Budget.spend(edit self, node: Size) fails Unfinished {
  claim fails == (@limit == old @spent)
  claim @limit == old @limit and @spent == old @spent + if succeeds { 1 } else { 0 }
  claim @has_refused == (old @has_refused or fails)

  if @spent >= @limit {
    @has_refused = proof_only(true)
    fail Unfinished { steps: @spent, node }
  }

  @spent += 1
}
