import ./samples { unknown, usually }

test "with no history, an answer has even odds while there's any time left" {
  forecast = unknown(["a"])[0]
  expect forecast.answer_chance(0s, 1s) == 0.5
  expect forecast.answer_chance(1s, 0s) == 0.0
}

test "only questions that lasted as long say anything about an open one" {
  var forecast = usually("a", 0.5, 100ms)  // It has 30 timings.
  for _ in 0..4 { forecast.timings.push(Timing { is_answer: true, took: 3s }) }
  for _ in 0..4 {
    forecast.timings.push(Timing { is_answer: false, took: 300ms })
  }

  expect forecast.answer_chance(0s, 1s) == 31.0 / 40.0
  expect forecast.answer_chance(200ms, 800ms) == 1.0 / 10.0
  expect forecast.answer_chance(200ms, 2800ms) == 5.0 / 10.0
}
