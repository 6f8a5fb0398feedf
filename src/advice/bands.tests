import ../amounts { Amount }

fn counts(list: Str) -> List<Span> { list.split(',').map(text => Amount.read(text, :count).span) }

// Each choice's amounts end with a semicolon.
fn bands_of(observed: Str, choices: Str) -> Text {
  asked = choices.split(';').filter(list => not list.is_empty()).map(list => counts(list))
  cut(counts(observed), asked).map(band => amounts.write(band, :count)).join(", ")
}

test "values are cut wherever a choice begins or ends" {
  expect bands_of("0 or more", "3-8; 6-12;") == "0 to 2, 3 to 5, 6 to 8, 9 to 12, 13 or more"
  expect bands_of("7-9", "3-8; 6-12;") == "7 to 8, 9"
}

test "amounts that touch or overlap make one run, within a choice or an observation" {
  expect bands_of("0 or more", "5, 2-3, 4, 3-5;") == "0 to 1, 2 to 5, 6 or more"
  expect bands_of("5, 3, 4, 4", "0 or more;") == "3 to 5"
}

test "a gap in the observation ends a band, and so does a change from one choice to another" {
  expect bands_of("3, 5", "0 or more;") == "3, 5"
  expect bands_of("4-5", "4; 5;") == "4, 5"
}
