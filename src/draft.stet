// The parts of an identification key. They refer to each other by their positions in a Draft's
// lists, and their names and numbers are only for people.

// An observable feature, such as leaf shape, and the states that it can have.
pub data Character { name: Text, states: List<Text> }

// Holds for a specimen whose character has any one of these states.
pub data Condition { character: Size, states: List<Size> }

pub type Lead = couplet(Size) | taxon(Size)

// A specimen takes a choice if it meets all of the conditions.
pub data Choice { conditions: List<Condition>, lead: Lead }

pub data Couplet { number: Int, choices: List<Choice> }

// A key that hasn't been through Key.check. It starts at its first couplet.
pub data Draft { characters: List<Character>, couplets: List<Couplet>, taxa: List<Text> }
  where couplets.size > 0,
    // Every position refers to something, and no condition is impossible to meet.
    every couplet in couplets {
      every choice in couplet.choices {
        match choice.lead {
          :couplet(next) => next < couplets.size
          :taxon(taxon) => taxon < taxa.size
        }
      }
    },
    every couplet in couplets {
      every choice in couplet.choices {
        every condition in choice.conditions {
          condition.character < characters.size
            and condition.states.size > 0
            and every state in condition.states {
              state < characters[condition.character].states.size
            }
        }
      }
    }
