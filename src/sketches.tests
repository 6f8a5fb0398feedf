// Builds small drafts for tests.
import ./draft { Character, Choice, Condition, Couplet, Draft, Lead }

// Makes a draft from the positions that each couplet leads on to. Its nth such choice asks for the
// nth state of the only character, and each couplet has two more choices, which name a taxon.
pub fn draft_of_links(links: [List<Size>]) -> Draft {
  var couplets = List<Couplet>()
  for at, targets in links {
    var choices = List<Choice>()
    for next in targets { choices.push(choice_of(choices.size, :couplet(next))) }
    for _ in 0..2 { choices.push(choice_of(choices.size, :taxon(0))) }
    couplets.push(Couplet { number: at + 1, choices })
  }

  state_count = couplets.map(couplet => couplet.choices.size).max() else 0
  character = Character { name: "form", states: List.filled_by(state_count, n => "form {n}") }
  Draft.new([character], couplets, ["Oak"])
}

fn choice_of(state: Size, lead: Lead) -> Choice {
  Choice { conditions: [Condition { character: 0, states: [state] }], lead }
}
