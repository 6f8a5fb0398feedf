// Compares the library with the model, on keys that have a measure and a count too. The model
// treats those as characters whose states are a few sample values, and has no ranges of its own.
//
// Amounts begin and end at whole numbers up to 4. So a count's samples are 0 to 5, and a measure's
// go up in halves to 4.5, and the last of each stands for all that's over 4.
import keynav { Key, Outcome, Specimen, Suggestion }
import random
import ./model { ModelKey, States }

const characters: List<Text> = ["color", "length", "stamens"]

fn samples(name: Str) -> List<Text> {
  match name {
    "length" => List.filled_by(10, halves => "{F64(halves) / 2.0}")
    "stamens" => List.filled_by(6, count => "{count}")
    else => model.states
  }
}

// A measure takes one unbroken run, and the others take any of their values.
fn random_values(edit rng: random.Rng, name: Str) -> List<Text> {
  all = samples(name)
  if name != "length" { return model.some_of(edit rng, all) }
  from = rng.below(all.size)
  copy all[from..=from + rng.below(all.size - from)]
}

fn random_key(edit rng: random.Rng) -> ModelKey {
  var key = model.random_key(edit rng)
  for edit choices in key {
    for edit choice in choices {
      choice.accepts = States()
      for name in model.some_of(edit rng, characters) {
        choice.accepts[name] = random_values(edit rng, name)
      }
    }
  }

  key
}

// Writes an unbroken run of samples, as the ticket says that a band is shown.
fn shown(name: Str, run: [Text]) -> Text {
  (first, last) = (run[0], run[run.size - 1])
  if name == "color" { return first }
  low = if first.strip_suffix(".5") is some(whole) { "over {whole}" } else { first }
  high = if last.strip_suffix(".5")?.to_int() is some(whole) { "under {whole + 1}" } else { last }
  if last == samples(name).last() {
    if low.starts_with("over") { low } else { "{low} or more" }
  } else if low == high or (low == "0" and high.starts_with("under")) {
    high
  } else {
    "{low} to {high}"
  }
}

// Writes a run of lengths in any unit, spacing and case.
fn typed_length(edit rng: random.Rng, run: [Text]) -> Text {
  (unit, pattern) = [("", "N"), ("cm", "N.0"), ("mm", "N0"), ("m", "0.0N")][rng.below(4)]
  var words = shown("length", run).words().map(word => "{word}")
  last_number = words.find_last_where(word => word.to_int() is not none) else panic("it has one")
  for edit word in words {
    if word.to_int() is not none { word = pattern.replace("N", word) }
  }

  words[last_number].add(" ".repeat(rng.below(2)) + unit)
  dashes: List<Text> = [" to ", "-", " \u{2013} "]
  text = words.join(" ").replace(" to ", dashes[rng.below(3)])
  if rng.below(4) == 0 { text.upper_ascii() } else { text }
}

// A count is written as one amount for each value, which may take in the next value too.
fn typed(edit rng: random.Rng, name: Str, values: [Text]) -> List<Text> {
  if name == "color" { return copy values }
  if name == "length" { return [typed_length(edit rng, values)] }
  values.map(value => {
    count = value.to_int() else panic("a count is whole")
    if count == 5 {
      "over 4"
    } else if values.has("{count + 1}") and rng.below(2) == 0 {
      shown(name, [value, "{count + 1}"])
    } else if rng.below(2) == 0 {
      "{count}-under {count + 1}"
    } else {
      value
    }
  })
}

fn text_of(edit rng: random.Rng, key: ModelKey) -> Text {
  var written = copy key
  for edit choices in written {
    for edit choice in choices {
      for name in choice.accepts.keys() {
        choice.accepts[name] = typed(edit rng, name, choice.accepts[name])
      }
    }
  }

  model.text_of(written) + "measure length: cm\ncount stamens\n"
}

// The longest unbroken runs of open values that fit the same open choices. A state is by itself.
fn bands_of(key: ModelKey, seen: States, name: Str) -> List<List<Text>> {
  wanted = model.model_answer(key, seen).taken.filter_map(choice => choice.accepts.get(name))
  var bands = List<List<Text>>(), fitted: List<Bool>? = none
  for value in samples(name) {
    if seen.has(name) and not seen[name].has(value) {
      fitted = none
      continue
    }

    fits = wanted.map(values => values.has(value))
    if name == "color" or fitted != fits { bands.push([]) }
    bands[bands.size - 1].push(value)
    fitted = fits
  }

  bands
}

fn left_after(key: ModelKey, seen: States, name: Str, values: [Text]) -> Size {
  var surer = copy seen
  surer[name] = copy values
  model.model_answer(key, surer).taxa.size
}

fn model_advice(key: ModelKey, seen: States) -> List<Suggestion> {
  now = model.model_answer(key, seen)
  var ranked = List<Suggestion>()
  for name in characters {
    outcomes = bands_of(key, seen, name).map(band => {
      candidates_left = left_after(key, seen, name, band)
      for value in band {
        expect left_after(key, seen, name, [value]) == candidates_left
      }

      Outcome { state: shown(name, band), candidates_left }
    })

    can_narrow = outcomes.any(outcome => outcome.candidates_left < now.taxa.size)
    if not now.asked.has(name) or outcomes.size < 2 {
      expect not can_narrow
      continue
    }

    unit: Text? = if name == "length" { "cm" } else { none }
    suggestion = Suggestion { character: name, outcomes, can_narrow, unit }
    place = ranked.find_where(other => model.is_better(suggestion, other)) else ranked.size
    ranked.insert(place, suggestion)
  }

  ranked
}

test "candidates, dead ends and bands match the model, as amounts come and go" (seed: u64) {
  var rng = random.new(seed)
  plain = random_key(edit rng)
  key = Key.check(keynav.parse(text_of(edit rng, plain)))
  var found = Specimen.new(key), seen = States()
  for _ in 0..8 {
    expect found.candidates() == model.model_candidates(plain, seen)
    expect found.dead_ends() == model.model_dead_ends(plain, seen)
    expect keynav.suggestions(found) == model_advice(plain, seen)

    name = characters[rng.below(characters.size)]
    if rng.below(4) == 0 {
      found.forget(name)
      _ = seen.swap_remove(name)
    } else {
      seen[name] = random_values(edit rng, name)
      found.observe(name, typed(edit rng, name, seen[name]))
    }
  }
}

// Unlike the samples, these lengths may be as close to the end of a range as can be written.
test "any length gives the candidates of the sample that stands for it" (seed: u64) {
  var rng = random.new(seed)
  plain = random_key(edit rng)
  key = Key.check(keynav.parse(text_of(edit rng, plain)))
  var found = Specimen.new(key)
  for whole in [0, 1, 2, 3, 4, 5, 999_999_999] {
    for fraction in [1, 1 + rng.below(999_999_999), 999_999_999] {
      found.observe("length", ["{whole}.{fraction.zero_pad(9)}"])
      var seen = States()
      seen["length"] = ["{min(whole, 4)}.5"]
      expect found.candidates() == model.model_candidates(plain, seen)
    }
  }
}
