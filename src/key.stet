// A key that's safe to use. The only way to get one is to check a draft.

must only panic explicitly

import ./draft { Draft }
import ./loops { has_no_loop, is_loop }
import ./routes { Observations, is_reachable }

pub type Key { pub readonly draft: Draft }
  claim has_no_stranded_couplet(@draft)
  claim has_no_loop(@draft)

// Why a draft can't be used. These are positions in its list of couplets.
pub data Flaws {
  stranded: List<Size>,     // Every couplet that can't be reached from the start.
  loop_stops: List<Size>?,  // One loop, if there are any. The last leads back to the first.
}

pub spec fn is_stranded(draft: Draft, couplet: Int) -> Bool {
  0 <= couplet < draft.couplets.size and not is_reachable(draft, Map(), couplet)
}

pub spec fn has_no_stranded_couplet(draft: Draft) -> Bool {
  every couplet in 0..draft.couplets.size { not is_stranded(draft, couplet) }
}

pub fn Key.check(draft: Draft) -> Key fails Flaws {
  claim terminates
  claim succeeds == (has_no_stranded_couplet(draft) and has_no_loop(draft))
  claim if succeeds { result.draft == draft }
  claim if fails Flaws { stranded, loop_stops } {
    (every couplet: Size { stranded.has(couplet) == is_stranded(draft, couplet) })
      and if loop_stops is some(stops) { is_loop(draft, stops) } else { has_no_loop(draft) }
  }

  var stranded = List<Size>()
  for couplet, is_reached in routes.reached(draft, Map()) {
    if not is_reached { stranded.push(couplet) }
  }

  loop_stops = loops.find_loop(draft)
  if not stranded.is_empty() or loop_stops is not none { fail Flaws { stranded, loop_stops } }
  Key { draft }
}

// Returns a sentence for each flaw, with the couplets' own numbers. Pass the draft that was
// checked.
pub fn Flaws.describe(self, draft: Draft) -> List<Text> {
  start = draft.couplets[0].number
  var lines = @stranded.map(
    couplet => "couplet {number_of(draft, couplet)} can't be reached from couplet {start}"
  )
  if @loop_stops is some(stops) {
    numbers = (stops + stops.first_items(1)).map(couplet => "{number_of(draft, couplet)}")
    lines.push("a path loops: {numbers.join(" -> ")}")
  }

  lines
}

fn number_of(draft: Draft, position: Size) -> Int {
  couplet = draft.couplets.get(position) else panic("the flaws are another draft's")
  couplet.number
}
