// Finds a path through a key that comes back to where it began.

must only panic explicitly

import ./draft { Choice, Draft }

pub spec fn has_lead(draft: Draft, from: Int, to: Int) -> Bool {
  0 <= from < draft.couplets.size
    and any choice in draft.couplets[from].choices { choice.lead is :couplet(next) and next == to }
}

// Whether each of these couplets leads to the next.
pub spec fn is_path(draft: Draft, stops: [Size]) -> Bool {
  every i in 1..stops.size { has_lead(draft, stops[i - 1], stops[i]) }
}

pub spec fn is_loop(draft: Draft, stops: [Size]) -> Bool {
  stops.size > 0 and is_path(draft, stops) and has_lead(draft, stops[stops.size - 1], stops[0])
}

pub spec fn has_no_loop(draft: Draft) -> Bool {
  opaque
  every stops: [Size] { not is_loop(draft, stops) }
}

// A couplet is finished once all that it leads to is.
type Mark = unvisited | on_path(depth: Size) | finished

// Returns the couplets of one loop, if there are any loops, even among stranded couplets. Each
// leads to the next, and the last leads to the first.
//
// This is a depth-first search. It keeps its own stack, so a key can be of any depth.
pub fn find_loop(draft: Draft) -> List<Size>? {
  claim terminates
  claim if result is some(stops) { is_loop(draft, stops) } else { has_no_loop(draft) }

  count = draft.couplets.size
  var marks = List.filled(count, Mark.unvisited)

  // How many of each couplet's choices are done.
  var tried: List<Size> = List.filled(count, Size(0))
  spec var ranks: List<Int> = List.filled(count, 0)  // The order that the couplets finished in.
  spec var next_rank = 0
  for root in 0..count {
    invariant is_marked_path(draft, [], marks)

    if marks[root] is :finished { continue }
    var path: List<Size> = [root]
    marks[root] = :on_path(0)
    while path.last() is some(from) {
      invariant every couplet in 0..root { marks[couplet] is :finished }
      invariant marks[root] is not :unvisited
      invariant is_marked_path(draft, path, marks)
      invariant are_ranked(draft, marks, tried, ranks, next_rank)
      decreases (
        marks.count(mark => mark is :unvisited),
        path.size,
        if path.size == 0 {
          0
        } else {
          draft.couplets[path[path.size - 1]].choices.size - tried[path[path.size - 1]]
        },
      )

      choice = draft.couplets[from].choices.get(tried[from]) else {
        marks[from] = :finished
        spec ranks[from] = next_rank
        spec next_rank += 1
        _ = path.pop()
        continue
      }

      if choice.lead is :couplet(next) and marks[next] is not :finished {
        if marks[next] is :on_path(depth) { return copy path[depth..] }
        marks[next] = :on_path(path.size)
        path.push(next)
      } else {
        tried[from] += 1
      }
    }
  }

  // Every couplet has finished, so the rank falls along every lead, and no path can come back.
  prove every from in 0..count {
    every to in 0..count {
      if has_lead(draft, from, to) { ranks[to] < ranks[from] }
    }
  }

  none
}

// Whether the path is real, and the marks say just which couplets are on it, and where.
spec fn is_marked_path(draft: Draft, path: [Size], marks: [Mark]) -> Bool {
  is_path(draft, path)
    and (every at, couplet in path {
      couplet < marks.size and marks[couplet] is :on_path(depth) and depth == at
    })
    and every couplet, mark in marks {
      if mark is :on_path(depth) { depth < path.size and path[depth] == couplet }
    }
}

// Whether each choice that's done leads to a couplet that finished before its own couplet did.
spec fn are_ranked(
  draft: Draft,
  marks: [Mark],
  tried: [Size],
  ranks: [Int],
  next_rank: Int,
) -> Bool {
  marks.size == draft.couplets.size
    and tried.size == marks.size
    and ranks.size == marks.size
    and every from in 0..marks.size {
      choices = draft.couplets[from].choices
      tried[from] <= choices.size
        and (if marks[from] is :finished {
          tried[from] == choices.size and ranks[from] < next_rank
        })
        and every at in 0..tried[from] {
          if choices[at].lead is :couplet(next) {
            0 <= next < marks.size
              and marks[next] is :finished
              and if marks[from] is :finished { ranks[next] < ranks[from] }
          }
        }
    }
}
