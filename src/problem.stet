// The reasons for which a description of traffic is refused.

pub type Problem = bad_rate(F64) | piece_too_short(Duration) | pieces_too_long

Problem is Shown {
  fn text(self) -> Text {
    match self {
      :bad_rate(rate) => "a rate must be from 0 to 1e100 per second, and not {rate}"
      :piece_too_short(length) =>
        "a piece must last at least 1us, or 2us if it slopes, and not {length}"
      :pieces_too_long =>
        "the pieces last longer than a Duration can hold, which is about 36,000 years"
    }
  }
}
