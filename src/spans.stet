// Runs of a character's values. The value of a state is its position, and amounts.stet gives the
// values of measures and counts.

must only panic explicitly

// The last value, where an amount with no upper end stops. Any other amount stops before it.
pub const endless = 2_000_000_000_000_000_000

// How far apart two values are.
pub type Distance = Int where 0 <= it <= endless

// An unbroken run of values, which includes both ends.
pub data Span { first: Int, last: Int } where 0 <= first <= last <= endless

pub fn Span.of_state(state: Size) -> Span { Span { first: state, last: state } }

pub fn Span.overlaps(self, other: Span) -> Bool { @first <= other.last and other.first <= @last }

// Reaches this much further at each end, as far as there are values.
pub fn Span.widened(self, distance: Distance) -> Span {
  claim every value: Int { is_in(value, result) == is_near(value, self, distance) }

  Span { first: max(@first - distance, 0), last: min(@last + distance, endless) }
}

pub spec fn is_in(value: Int, span: Span) -> Bool { span.first <= value <= span.last }

// Whether there's such a value, and it's no further than this from one of the span's.
pub spec fn is_near(value: Int, span: Span, distance: Int) -> Bool {
  0 <= value <= endless and span.first - distance <= value <= span.last + distance
}

pub spec fn is_in_any(value: Int, spans: [Span]) -> Bool {
  any span in spans { is_in(value, span) }
}

pub fn has_value(spans: [Span], value: Int) -> Bool {
  claim result == is_in_any(value, spans)

  spans.any(span => span.first <= value <= span.last)
}

// Spans whose first and last values both rise, so that they can be searched by halves.
pub type Rising = List<Span>
  where every at in 1..it.size {
    it[at - 1].first <= it[at].first and it[at - 1].last <= it[at].last
  }

// Sorts the spans, and drops each one that lies within the one before it.
pub fn in_order(take spans: List<Span>) -> Rising {
  claim every value: Int { is_in_any(value, result) == is_in_any(value, old spans) }
  claim every span in result { (old spans).has(span) }
  claim result.is_empty() == (old spans).is_empty()

  var sorted = spans, kept = List<Span>()
  sorted.sort_by_int(span => span.first)
  for done, span in sorted {
    invariant every one in kept { sorted[..done].has(one) }
    invariant every one in sorted[..done] {
      any other in kept { other.first <= one.first and one.last <= other.last }
    }

    if kept.last() is some(before) and span.last <= before.last { continue }
    kept.push(span)
  }

  // allow(slow-guard): testing the order is one pass, which costs less than the sort.
  kept
}

// The first value from `low` up that one of the spans has.
pub fn next_value(spans: Rising, low: Int) -> Int? {
  claim if result is some(next) { low <= next and is_in_any(next, spans) }
  claim every value: Int {
    if low <= value and is_in_any(value, spans) { result is some(next) and next <= value }
  }

  span = try spans.get(spans.partition_point(span => span.last < low))
  max(span.first, low)
}
