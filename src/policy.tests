fn worst_attempts(chance: F64, retries: Size) -> F64 {
  delays = List.filled(retries, Delay.exactly(1s))
  Policy { kind: 0, chance: Chance.constant(chance), delays }.worst_attempts()
    else panic("out of range")
}

test "the attempts at worst are 1 + p + … + pⁿ" {
  chance = each(0.0, -0.0, 5e-324, 1e-9, 0.3, 0.5, 0.999, 1.0 - F64.epsilon() / 2.0, 1.0)
  retries = each(0, 1, 2, 3, 50, 10_000)
  sum = List.filled_by(retries + 1, power => chance.pow(F64(power))).sum()
  expect worst_attempts(chance, retries).is_near(sum, sum * 1e-12)
}
