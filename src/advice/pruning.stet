// Drops the choices that some observations rule out. What's left gives the same answers without
// those observations, so it can be run many times without judging them again.

import ../candidates { is_candidate }
import ../draft { Choice, Condition, Couplet, Draft }
import ../routes { Observations, Route, is_allowed, is_reachable, is_route_to, leads_on }
import ./pending { is_pending }

// Whether `pruned` is the draft, with just the choices that the observations allow.
pub spec fn is_pruned(pruned: Draft, draft: Draft, seen: Observations) -> Bool {
  opaque
  pruned.characters == draft.characters
    and pruned.taxa == draft.taxa
    and pruned.couplets.size == draft.couplets.size
    and every at, couplet in draft.couplets {
      every choice: Choice {
        pruned.couplets[at].choices.has(choice)
          == (couplet.choices.has(choice) and is_allowed(draft, seen, choice))
      }
    }
}

pub fn prune(draft: Draft, seen: Observations) -> Draft {
  claim is_pruned(result, draft, seen)

  couplets = draft.couplets.map(couplet => Couplet {
    number: couplet.number,
    choices: couplet.choices.filter(choice => routes.allows(draft, seen, choice)),
  })

  // Each choice that's kept was one of the draft's, so Draft.new finds nothing to refuse.
  prove couplets.size == draft.couplets.size and every at, couplet in couplets {
    every choice in couplet.choices { draft.couplets[at].choices.has(choice) }
  }

  Draft.new(draft.characters, couplets, draft.taxa) catch _ {
    prove false
    panic("dropping choices leaves the other parts sound")
  }
}

// If `both` allows what `seen` and `further` each do, the pruned draft needs only `further`.
pub proof fn pruning_keeps_answers(
  pruned: Draft,
  draft: Draft,
  seen: Observations,
  further: Observations,
  both: Observations,
) {
  require is_pruned(pruned, draft, seen)
  require every condition: Condition {
    routes.is_open(draft, both, condition)
      == (routes.is_open(draft, seen, condition) and routes.is_open(draft, further, condition))
  }

  claim pruned.couplets.size == draft.couplets.size and every at, couplet in draft.couplets {
    every choice: Choice {
      (pruned.couplets[at].choices.has(choice) and is_allowed(pruned, further, choice))
        == (couplet.choices.has(choice) and is_allowed(draft, both, choice))
    }
  }

  claim every at in 0..draft.couplets.size {
    is_reachable(pruned, further, at) == is_reachable(draft, both, at)
  }

  claim candidates.positions(pruned, further) == candidates.positions(draft, both)

  prove every choice: Choice {
    is_allowed(draft, both, choice)
      == (is_allowed(draft, seen, choice) and is_allowed(pruned, further, choice))
  }

  prove every from: Int {
    every to: Int {
      leads_on(pruned, further, from, to) == leads_on(draft, both, from, to)
    }
  }

  prove every at in 0..draft.couplets.size {
    is_reachable(pruned, further, at) == is_reachable(draft, both, at)
  }

  prove every taxon in 0..draft.taxa.size {
    is_candidate(pruned, further, taxon) == is_candidate(draft, both, taxon)
  }

  filter_same(
    range_list(0, draft.taxa.size),
    taxon => is_candidate(pruned, further, taxon),
    taxon => is_candidate(draft, both, taxon),
  )
}

pub proof fn pruning_keeps_pending(pruned: Draft, draft: Draft, seen: Observations) {
  require is_pruned(pruned, draft, seen)
  claim every condition: Condition {
    is_pending(pruned, Map(), condition) == is_pending(draft, seen, condition)
  }

  pruning_keeps_answers(pruned, draft, seen, Map(), seen)
}
