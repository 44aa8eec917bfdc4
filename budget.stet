// Counts a solver's steps, and stops it at a limit.

// The budget ran out after `steps` steps. The next would have pushed on the fact at `node`, so if
// the facts were climbing forever, look for the cause in the loops around that.
pub data Unfinished { steps: Size, node: Size }

Unfinished is Shown {
  fn text(self) -> Text {
    "unfinished after {@steps.with_noun("step", "steps")}, at node {@node}"
  }
}

pub type Budget { pub readonly limit: Size?, pub readonly spent: Size }
  claim if @limit is some(limit) { @spent <= limit }

pub fn Budget.new(limit: Size?) -> Budget { Budget { limit, spent: 0 } }

// Pays for one step from `node`.
pub fn Budget.spend(edit self, node: Size) fails Unfinished {
  claim fails == (@limit == old @spent)
  claim @limit == old @limit and @spent == old @spent + if succeeds { 1 } else { 0 }

  if @limit is some(limit) and @spent >= limit { fail Unfinished { steps: @spent, node } }
  @spent += 1
}
