// Compares the library with the model, on keys that have a measure and a count too. The model
// treats those as characters whose states are a few sample values, and has no ranges of its own.
//
// A key's amounts begin and end at whole numbers up to 4, so a count's samples are 0 to 5. An
// allowance of 2 takes a measure's bands up to 6, so its samples go up in halves to 6.5. The last
// of each stands for all that's over the one before.
import keynav { Outcome, Specimen, Suggestion }
import random
import ./model { ModelKey, Observed, States, Tried, with_values }
import ./samples { key_of }

const characters: List<Text> = ["color", "length", "stamens"]

fn samples_of(name: Str) -> List<Text> {
  match name {
    "length" => List.filled_by(14, halves => "{F64(halves) / 2.0}")
    "stamens" => List.filled_by(6, count => "{count}")
    else => model.states
  }
}

// A measure takes one unbroken run, whose ends are whole numbers up to `limit`. The others take any
// of their values.
fn random_values(edit rng: random.Rng, name: Str, limit: Int) -> List<Text> {
  all = samples_of(name)
  if name != "length" { return model.some_of(edit rng, all) }
  over_limit = 2 * limit + 1
  from = rng.below(over_limit + 1)
  to = from + rng.below(over_limit + 1 - from)
  if to == over_limit { copy all[from..] } else { copy all[from..=to] }
}

// What the observations count as, if a length may be off by this many centimeters.
fn widened(seen: States, allowance: Int) -> States {
  var counted = copy seen
  readings = seen.get("length") else return counted
  counted["length"] = samples_of("length").filter(value => {
    readings.any(reading => (length_of(reading) - length_of(value)).abs() <= F64(allowance))
  })

  counted
}

fn length_of(sample: Str) -> F64 { sample.to_float() else panic("a sample is a number") }

fn random_key(edit rng: random.Rng) -> ModelKey {
  var key = model.random_key(edit rng)
  for edit choices in key {
    for edit choice in choices {
      choice.accepts = States()
      for name in model.some_of(edit rng, characters) {
        choice.accepts[name] = random_values(edit rng, name, 4)
      }
    }
  }

  key
}

// Writes an unbroken run of samples, as a band is shown, which is in the shortest form that has
// them.
fn shown(name: Str, run: [Text]) -> Text {
  (first, last) = (run[0], run[run.size - 1])
  if name == "color" { return first }
  low = if first.strip_suffix(".5") is some(whole) { "over {whole}" } else { first }
  high = if last.strip_suffix(".5")?.to_int() is some(whole) { "under {whole + 1}" } else { last }
  if last == samples_of(name).last() {
    if low.starts_with("over") { low } else { "{low} or more" }
  } else if low == high or (low == "0" and high.starts_with("under")) {
    high
  } else {
    "{low} to {high}"
  }
}

// Writes a run of lengths in any unit, spacing and case.
fn typed_length(edit rng: random.Rng, run: [Text]) -> Text {
  (unit, pattern) = [("", "N"), ("cm", "N.0"), ("mm", "N0"), ("m", "0.0N")][rng.below(4)]
  var words = shown("length", run).words().map(word => "{word}")
  last_number = words.find_last_where(word => word.to_int() is not none) else panic("it has one")
  for edit word in words {
    if word.to_int() is not none { word = pattern.replace("N", word) }
  }

  words[last_number].add(" ".repeat(rng.below(2)) + unit)
  dashes: List<Text> = [" to ", "-", " \u{2013} "]
  text = words.join(" ").replace(" to ", dashes[rng.below(3)])
  if rng.below(4) == 0 { text.upper_ascii() } else { text }
}

// A count is written as one amount for each value, which may take in the next value too.
fn typed(edit rng: random.Rng, name: Str, values: [Text]) -> List<Text> {
  if name == "color" { return copy values }
  if name == "length" { return [typed_length(edit rng, values)] }
  values.map(value => {
    count = value.to_int() else panic("a count is whole")
    if count == 5 {
      "over 4"
    } else if values.has("{count + 1}") and rng.below(2) == 0 {
      shown(name, [value, "{count + 1}"])
    } else if rng.below(2) == 0 {
      "{count}-under {count + 1}"
    } else {
      value
    }
  })
}

fn text_of(edit rng: random.Rng, key: ModelKey, allowance: Int) -> Text {
  var written = copy key
  for edit choices in written {
    for edit choice in choices {
      for name in choice.accepts.keys() {
        choice.accepts[name] = typed(edit rng, name, choice.accepts[name])
      }
    }
  }

  within = if allowance == 0 { "" } else { ", within {typed_length(edit rng, ["{allowance}"])}" }
  model.text_of(written) + "measure length: cm{within}\ncount stamens\n"
}

// The longest unbroken runs of open values that fit the same open choices, once they're observed. A
// state is by itself.
fn bands_of(key: ModelKey, allowance: Int, seen: States, name: Str) -> List<List<Text>> {
  taken = model.model_answer(key, widened(seen, allowance)).taken
  wanted = taken.filter_map(choice => choice.accepts.get(name))
  var bands = List<List<Text>>(), fitted: List<Bool>? = none
  for value in samples_of(name) {
    if seen.has(name) and not seen[name].has(value) {
      fitted = none
      continue
    }

    counted = widened(with_values(seen, name, [value]), allowance)
    fits = wanted.map(values => values.any(one => counted[name].has(one)))
    if name == "color" or fitted != fits { bands.push([]) }
    bands[bands.size - 1].push(value)
    fitted = fits
  }

  bands
}

fn left_after(key: ModelKey, allowance: Int, seen: States, name: Str, values: [Text]) -> Size {
  model.model_answer(key, widened(with_values(seen, name, values), allowance)).taxa.size
}

fn band_advice(key: ModelKey, allowance: Int, seen: States) -> List<Suggestion> {
  all = characters.map(name => {
    outcomes = bands_of(key, allowance, seen, name).map(band => {
      candidates_left = left_after(key, allowance, seen, name, band)
      for value in band {
        expect left_after(key, allowance, seen, name, [value]) == candidates_left
      }

      Outcome { state: shown(name, band), candidates_left }
    })

    Tried { character: name, outcomes, unit: if name == "length" { "cm" } else { none } }
  })

  model.ranked_advice(model.model_answer(key, widened(seen, allowance)), all)
}

// Observations begin and end at whole numbers up to `limit`.
fn expect_the_models_answers(seed: u64, allowance: Int, limit: Int) {
  var rng = random.new(seed)
  plain = random_key(edit rng)
  key = key_of(text_of(edit rng, plain, allowance))
  model.observe_and_forget(
    edit rng,
    key,
    characters,
    (source, name) => {
      values = random_values(edit source, name, limit)
      Observed { values, typed: typed(edit source, name, values) }
    },
    (found, seen) => {
      expect found.candidates() == model.model_candidates(plain, widened(seen, allowance))
      expect found.dead_ends() == model.model_dead_ends(plain, widened(seen, allowance))
      expect keynav.suggestions(found) == band_advice(plain, allowance, seen)
    },
  )
}

test "candidates, dead ends and bands match the model, as amounts come and go" (seed: u64) {
  expect_the_models_answers(seed, allowance: 0, limit: 4)
}

test "they match it too if the measure has an allowance" (seed: u64, is_wide: Bool) {
  expect_the_models_answers(seed, allowance: if is_wide { 2 } else { 1 }, limit: 6)
}

// Unlike the samples, these lengths may be as close to the end of a range as can be written.
test "any length gives the candidates of the sample that stands for it" (seed: u64) {
  var rng = random.new(seed)
  plain = random_key(edit rng)
  for allowance in 0..=2 {
    key = key_of(text_of(edit rng, plain, allowance))
    var found = Specimen.new(key)
    for whole in [0, 1, 2, 3, 4, 5, 6, 999_999_999] {
      seen = with_values(States(), "length", ["{min(whole, 6)}.5"])
      expected = model.model_candidates(plain, widened(seen, allowance))
      for fraction in [1, 1 + rng.below(999_999_999), 999_999_999] {
        found.observe("length", ["{whole}.{fraction.zero_pad(9)}"])
        expect found.candidates() == expected
      }
    }
  }
}
