// The reasons for which a description of traffic is refused.

pub type Problem =
  | bad_rate(F64)
  | piece_too_short(Duration)
  | pieces_too_long
  | bad_batch_size(Int)
  | bad_batch_weights
  | negative_delay(Duration)
  | reversed_range
  | bad_strength(F64)
  | runaway(kinds: List<Text>)
  | bad_chance(F64)
  | duplicate_policy(kind: Text)
  | no_delay_to_repeat(kind: Text)
  | endless_retries(kind: Text)

Problem is Shown {
  fn text(self) -> Text {
    match self {
      :bad_rate(rate) => "a rate must be from 0 to 1e100 per second, and not {rate}"
      :piece_too_short(length) =>
        "a piece must last at least 1us, or 2us if it slopes, and not {length}"
      :pieces_too_long =>
        "the pieces last longer than a Duration can hold, which is about 36,000 years"
      :bad_batch_size(size) => "a batch must have at least 1 event, and not {size}"
      :bad_batch_weights =>
        "a batch's weights can't be negative, and their total must be finite and above 0"
      :negative_delay(delay) => "a delay can't be negative, as {delay} is"
      :reversed_range => "the low end of a range can't be above its high end"
      :bad_strength(strength) =>
        "a trigger's strength must be finite and at least 0, and not {strength}"
      :runaway(kinds) => "the feedback through {kinds.join(", ")} would grow forever"
      :bad_chance(chance) => "a chance of failing must be from 0 to 1, and not {chance}"
      :duplicate_policy(kind) => "{kind} has more than one retry policy"
      :no_delay_to_repeat(kind) => "{kind} can't keep trying, since its policy has no delays"
      :endless_retries(kind) => "the retries of {kind} would grow forever, since its last delay can keep them where every attempt fails"
    }
  }
}
