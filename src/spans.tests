import ./sketches { span }

test "spans may be given in any order, and may repeat, overlap or lie within each other" {
  spans = in_order([span(9, 9), span(2, 3), span(1, 4), span(3, 6), span(9, 9)])
  expect spans == [span(1, 4), span(3, 6), span(9, 9)]
  expect [0, 2, 5, 7, 9].filter_map(low => next_value(spans, low)) == [1, 2, 5, 9, 9]
  expect next_value(spans, 10) is none
}
