// Why a band with more people per year never has the shorter bar, though lengths are rounded down.
part of scale

proof fn denser_is_longer(scale: Scale, one: Cohort, other: Cohort, sex: Sex) {
  require one.people(sex) * other.years <= other.people(sex) * one.years
  claim scale.bar_length(one, sex) <= scale.bar_length(other, sex)

  spec axis = scale.step * scale.ticks
  spec stretch = 1000 * full_length
  quotients_keep_order(
    one.people(sex) * stretch,
    one.years * axis,
    other.people(sex) * stretch,
    other.years * axis,
  )
}

proof fn quotients_keep_order(a: Int, b: Int, c: Int, d: Int) {
  require a >= 0, b > 0, c >= 0, d > 0, a * d <= c * b
  claim a / b <= c / d

  prove a / b * b * d <= a * d
}
