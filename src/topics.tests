test "a topic has one spelling" {
  expect normalize([" Rust", "CAFÉ", "rust ", "cafe\u{301}"]) == [Topic("café"), Topic("rust")]
}

// If the text is accepted as a topic, so is its saved spelling, which then stays as it is.
fn check_round_trip(text: Text) {
  saved = normalize([TypedTopic.of(text) else return])
  again = TypedTopic.of(Text(saved[0])) else panic("{text} is refused as it's saved")
  expect normalize([again]) == saved
}

test "a topic can be sent back as it was saved" (text: Text) { check_round_trip(text) }

// A spelling can grow to two or three times its length. No later character has a case or an accent.
test "a topic of any one letter can be sent back, however long it is" {
  set_time_limit(120s)
  for code in 0..0x30000 {
    letter = Char.of(u32(code)) else continue
    for count in [1, 25, 50] { check_round_trip("{letter}".repeat(count)) }
  }
}
