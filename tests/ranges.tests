// The range of values that one variable may have, which is the usual example of facts that need
// widening.

// An end that's none is unbounded. The bottom fact, which has no values, is a `Range?` that's none.
pub data Range { low: Int?, high: Int? }

pub fn range(low: Int?, high: Int?) -> Range? { Range { low, high } }

pub fn is_within(inner: Range?, outer: Range?) -> Bool {
  a = inner else return true
  b = outer else return false
  (b.low is none or (a.low is some(x) and b.low is some(y) and y <= x))
    and (b.high is none or (a.high is some(x) and b.high is some(y) and x <= y))
}

pub fn hull(first: Range?, second: Range?) -> Range? {
  a = first else return second
  b = second else return first
  Range {
    low: if a.low is some(x) and b.low is some(y) { min(x, y) } else { none },
    high: if a.high is some(x) and b.high is some(y) { max(x, y) } else { none },
  }
}

// Gives up on each end that has moved.
pub fn widen(before: Range?, after: Range?) -> Range? {
  a = before else return after
  b = after else return before
  Range {
    low: if a.low == b.low { a.low } else { none },
    high: if a.high == b.high { a.high } else { none },
  }
}

// Takes back only the ends that are unbounded.
pub fn narrow(before: Range?, after: Range?) -> Range? {
  a = try before
  b = try after
  Range { low: a.low else b.low, high: a.high else b.high }
}
