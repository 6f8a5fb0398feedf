// Runs specimen identification keys on uncertain observations. This is all that another project
// can use, along with these types' methods. README.md has an example.

pub module

import ./src/advice
import ./src/advice/promises
import ./src/amounts
import ./src/defects
import ./src/draft
import ./src/key
import ./src/key_file
import ./src/spans
import ./src/specimen

// A key that hasn't been checked. Parse one, or give these parts to Draft.new, which may fail with
// BadParts.
pub type Draft = draft.Draft
pub type Character = draft.Character
pub type Couplet = draft.Couplet
pub type Choice = draft.Choice
pub type Condition = draft.Condition
pub type Lead = draft.Lead
pub type BadParts = draft.BadParts
pub type Slip = draft.Slip

// A measure or a count has a Scale, and its conditions have Amounts. Amount.read makes one from
// text, or fails with a BadAmount.
pub type Scale = amounts.Scale
pub type Amount = amounts.Amount
pub type BadAmount = amounts.BadAmount
pub type AmountFault = amounts.AmountFault

// A measure may have an Allowance. Allowance.read makes one from text, or fails with a BadAmount.
pub type Allowance = amounts.Allowance

// The values that an amount covers. An observation has a list of them, in rising order.
pub type Span = spans.Span
pub type Rising = spans.Rising

// How many values an allowance reaches.
pub type Distance = spans.Distance

pub type ParseError = key_file.ParseError

// Reads a key's text, in the format that README.md describes.
pub fn parse(text: Str) -> Draft fails ParseError { key_file.parse(text) }

// Key.check makes a Key from a draft, or fails with its Flaws.
pub type Key = key.Key
pub type Flaws = key.Flaws
pub type Defect = defects.Defect

// A Specimen takes observations, and gives the taxa that fit them.
pub type Specimen = specimen.Specimen
pub type BadObservation = specimen.BadObservation

pub type Suggestion = promises.Suggestion
pub type Outcome = promises.Outcome

// Returns the uncertain characters that the specimen's open routes ask about, with the best to look
// at first. This runs the key once for each of their possible states or bands.
pub fn suggestions(found: Specimen) -> List<Suggestion> { advice.suggestions(found) }
