// Cuts the values of a measure or a count into bands, which suggestions treat as its states.

must only panic explicitly

import ../spans { Span, endless, has_value, is_in, is_in_any }

// Whether each choice takes both values or neither, given the spans that each one asks for.
pub spec fn fit_alike(asked: [List<Span>], one: Int, other: Int) -> Bool {
  every wanted in asked { is_in_any(one, wanted) == is_in_any(other, wanted) }
}

// Whether all of the run's values are possible, and fit the same choices.
pub spec fn is_uniform(possible: [Span], asked: [List<Span>], run: Span) -> Bool {
  every value: Int {
    if is_in(value, run) {
      is_in_any(value, possible) and fit_alike(asked, run.first, value)
    }
  }
}

// Whether the bands rise, and two only touch where a choice tells them apart.
spec fn are_apart(asked: [List<Span>], bands: [Span]) -> Bool {
  every at in 1..bands.size {
    bands[at - 1].last < bands[at].first
      and if bands[at - 1].last + 1 == bands[at].first {
        not fit_alike(asked, bands[at - 1].first, bands[at].first)
      }
  }
}

// Returns the longest unbroken runs of possible values that fit the same choices, in rising order.
// Spans may overlap, and be in any order.
pub fn cut(possible: [Span], asked: [List<Span>]) -> List<Span> {
  claim terminates
  claim every band in result { is_uniform(possible, asked, band) }
  claim every value: Int {
    if is_in_any(value, possible) { is_in_any(value, result) }
  }

  claim are_apart(asked, result)

  var bands = List<Span>(), first = 0
  while first <= endless {
    invariant every band in bands { band.last < first and is_uniform(possible, asked, band) }
    decreases endless + 1 - first

    var last = last_before_edge(possible, first)
    if has_value(possible, first) {
      for wanted in asked { last = min(last, last_before_edge(wanted, first)) }
      if edit bands.last() is some(band)
          and band.last + 1 == first
          and asked.all(wanted => has_value(wanted, band.first) == has_value(wanted, first)) {
        band.last = last
      } else {
        bands.push(Span { first, last })
      }
    }

    first = last + 1
  }

  bands
}

// How far the values go from `first`, before any of the spans begins or ends.
fn last_before_edge(spans: [Span], first: Int) -> Int {
  proved require 0 <= first <= endless
  claim first <= result <= endless
  claim every value: Int {
    if first <= value <= result { is_in_any(value, spans) == is_in_any(first, spans) }
  }

  var last = endless
  for span in spans {
    if span.first > first {
      last = min(last, span.first - 1)
    } else if span.last >= first {
      last = min(last, span.last)
    }
  }

  last
}
