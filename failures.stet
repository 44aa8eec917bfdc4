// The package's failures. Users can import them from fixpoint, but this module has to be public
// too, or their libraries for Python couldn't pass them on. So nothing else belongs here.

pub module

must not panic

// A number that was given as a node, and isn't one of the graph's.
pub data UnknownNode { node: Int }

UnknownNode is Shown {
  fn text(self) -> Text { "the graph has no node {@node}" }
}

// The budget ran out after `steps` steps. The next would have pushed on the fact at `node`, so if
// the facts were climbing forever, look for the cause in the loops around that.
pub data Unfinished { steps: Size, node: Size }

Unfinished is Shown {
  fn text(self) -> Text {
    "unfinished after {@steps.with_noun("step", "steps")}, at node {@node}"
  }
}
