pub fn run(edit meadow: Field, seconds: Int) {
  for _ in 0..seconds * steps_per_second { meadow.step() }
}

test "a flushed field fills with calls and answers, and each one dies away" {
  var meadow = Field(1)
  run(edit meadow, 5)
  murmurs = meadow.calls.size
  expect murmurs > 0 and not meadow.calls.any(call => call.is_answer)

  meadow.flush()
  run(edit meadow, 25)
  expect meadow.calls.size > 3 * murmurs and meadow.calls.any(call => call.is_answer)
  expect meadow.calls.all(call => 25.5 <= call.time <= 30.01)
}
