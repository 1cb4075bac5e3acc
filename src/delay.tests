import ./time { end_of_time }

test "a fixed delay is the same for every child" {
  expect Delay.exactly(3s).quantile(each(0.0, 0.5, 0.999)) == 3s
}

test "a range gives each of its microseconds an equal share" {
  delay = Delay.between(5us, 8us)
  expect [0.0, 0.24, 0.25, 0.5, 0.75, 0.999].map(share => delay.quantile(share))
    == [5us, 5us, 6us, 7us, 8us, 8us]
}

test "half of the exponential delays are within ln 2 of the mean" {
  expect Delay.exponential(1s).quantile(0.0) == 0s
  expect Delay.exponential(1s).quantile(0.5) == 693_147us
  expect Delay.exponential(0s).quantile(0.5) == 0s
  expect Delay.exponential(end_of_time).quantile(0.9) is none
}

expect Delay.exactly(-1us) fails :negative_delay(_)
expect Delay.exponential(-1us) fails :negative_delay(_)
expect Delay.between(2s, 1s) fails :reversed_range
