// Each number is its own power of 2, so a sum shows just which were added.
test "a stretch adds each of its numbers once, and no other" {
  numbers = List.filled_by(each(0..=40), i => (2.0).powi(i))
  sums = Sums(numbers)
  for to in 0..=numbers.size {
    for from in 0..=to { expect sums.between(from, to) == numbers[from..to].sum() }
  }
}
