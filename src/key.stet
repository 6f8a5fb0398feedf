// A key that's safe to use. The only way to get one is to check a draft.

must only panic explicitly

import ./defects { Defect, has_defect, is_well_formed }
import ./draft { Draft }
import ./loops { has_no_loop, is_loop }
import ./routes { Observations, is_reachable }

pub type Key { pub readonly draft: Draft }
  claim is_well_formed(@draft)
  claim has_no_stranded_couplet(@draft)
  claim has_no_loop(@draft)

// Why a draft can't be used. Couplets are given by their positions in its list.
pub data Flaws {
  stranded: List<Size>,     // Every couplet that can't be reached from the start.
  loop_stops: List<Size>?,  // One loop, if there are any. The last leads back to the first.
  defect: Defect? = none,   // One defect, if there are any. A draft that was parsed has none.
}

pub spec fn is_stranded(draft: Draft, couplet: Int) -> Bool {
  0 <= couplet < draft.couplets.size and not is_reachable(draft, Map(), couplet)
}

pub spec fn has_no_stranded_couplet(draft: Draft) -> Bool {
  every couplet in 0..draft.couplets.size { not is_stranded(draft, couplet) }
}

pub fn Key.check(draft: Draft) -> Key fails Flaws {
  claim terminates
  claim succeeds
    == (is_well_formed(draft) and has_no_stranded_couplet(draft) and has_no_loop(draft))
  claim if succeeds { result.draft == draft }
  claim if fails Flaws { stranded, loop_stops, .. } {
    (every couplet: Size { stranded.has(couplet) == is_stranded(draft, couplet) })
      and if loop_stops is some(stops) { is_loop(draft, stops) } else { has_no_loop(draft) }
  }

  claim if fails Flaws { defect, .. } {
    if defect is some(found) { has_defect(draft, found) } else { is_well_formed(draft) }
  }

  var stranded = List<Size>()
  for couplet, is_reached in routes.reached(draft, Map()) {
    if not is_reached { stranded.push(couplet) }
  }

  loop_stops = loops.find_loop(draft)
  defect = defects.find_defect(draft)
  if not stranded.is_empty() or loop_stops is not none or defect is not none {
    fail Flaws { stranded, loop_stops, defect }
  }

  Key { draft }
}

// Returns a sentence for each flaw, with the couplets' own numbers. Pass the draft that was
// checked.
pub fn Flaws.describe(self, draft: Draft) -> List<Text> {
  start = draft.couplets[0].number
  var lines = @stranded.map(
    couplet => "couplet {number_of(draft, couplet)} can't be reached from couplet {start}"
  )
  if @loop_stops is some(stops) {
    numbers = (stops + stops.first_items(1)).map(couplet => "{number_of(draft, couplet)}")
    lines.push("a path loops: {numbers.join(" -> ")}")
  }

  if @defect is some(defect) { lines.push(describe_defect(draft, defect)) }
  lines
}

fn describe_defect(draft: Draft, defect: Defect) -> Text {
  match defect {
    :repeated_character(at) => "the character '{item(draft.characters, at).name}' is declared twice"
    :repeated_state(position, at) => {
      character = item(draft.characters, position)
      "the state '{item(character.states, at)}' of '{character.name}' is declared twice"
    }
    :repeated_taxon(at) => "the taxon '{item(draft.taxa, at)}' is listed twice"
    :repeated_number(at) => "two couplets have the number {number_of(draft, at)}"
    :too_few_choices(at) => "couplet {number_of(draft, at)} needs two or more choices"
    :no_conditions(at, choice) =>
      "choice {choice + 1} of couplet {number_of(draft, at)} asks about no character"
    :asks_twice(at, choice) =>
      "choice {choice + 1} of couplet {number_of(draft, at)} asks about one character twice"
  }
}

fn number_of(draft: Draft, position: Size) -> Int { item(draft.couplets, position).number }

fn item<T>(items: [T], position: Size) -> read T {
  items.get(position) else panic("the flaws are another draft's")
}
