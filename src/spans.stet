// Runs of a character's values. The value of a state is its position, and amounts.stet gives the
// values of measures and counts.

must only panic explicitly

// The last value, where an amount with no upper end stops. Any other amount stops before it.
pub const endless = 2_000_000_000_000_000_000

// How far apart two values are.
pub type Distance = Int where 0 <= it <= endless

// An unbroken run of values, which includes both ends.
pub data Span { first: Int, last: Int } where 0 <= first <= last <= endless

pub fn Span.of_state(state: Size) -> Span { Span { first: state, last: state } }

pub fn Span.overlaps(self, other: Span) -> Bool { @first <= other.last and other.first <= @last }

// Reaches this much further at each end, as far as there are values.
pub fn Span.widened(self, distance: Distance) -> Span {
  claim every value: Int { is_in(value, result) == is_near(value, self, distance) }

  Span { first: max(@first - distance, 0), last: min(@last + distance, endless) }
}

pub spec fn is_in(value: Int, span: Span) -> Bool { span.first <= value <= span.last }

// Whether there's such a value, and it's no further than this from one of the span's.
pub spec fn is_near(value: Int, span: Span, distance: Int) -> Bool {
  0 <= value <= endless and span.first - distance <= value <= span.last + distance
}

pub spec fn is_in_any(value: Int, spans: [Span]) -> Bool {
  any span in spans { is_in(value, span) }
}

pub fn has_value(spans: [Span], value: Int) -> Bool {
  claim result == is_in_any(value, spans)

  spans.any(span => span.first <= value <= span.last)
}
