// Builds small drafts and their parts. This uses only what the library's callers can, so any test
// may import it.
import keynav { Character, Choice, Condition, Couplet, Draft, Lead, Span }

// Makes a draft from the positions that each couplet leads on to. Its nth such choice asks for the
// nth state of the only character, and each couplet has two more choices, which name a taxon.
pub fn draft_of_links(links: [List<Size>]) -> Draft {
  var couplets = List<Couplet>()
  for at, targets in links {
    var choices = List<Choice>()
    for next in targets { choices.push(choice_of(choices.size, :couplet(next))) }
    for _ in 0..2 { choices.push(choice_of(choices.size, :taxon(0))) }
    couplets.push(Couplet { number: at + 1, choices })
  }

  state_count = couplets.map(couplet => couplet.choices.size).max() else 0
  character = Character { name: "form", states: List.filled_by(state_count, n => "form {n}") }
  Draft.new([character], couplets, ["Oak"])
}

// A choice that asks for one state of the first character.
pub fn choice_of(state: Int, lead: Lead) -> Choice {
  Choice { conditions: [Condition { character: 0, states: [state] }], lead }
}

pub fn span(first: Int, last: Int) -> Span { Span { first, last } }
