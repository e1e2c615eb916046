import ./helpers { long_1_and_7, nth_rhythm }

expect to_digits(long_1_and_7) == "211211221112"

test "every rhythm comes back from its link" {
  for number in 0..512 {
    expect rhythm_from_digits(to_digits(nth_rhythm(number))) == nth_rhythm(number)
  }
}

test "a link that's short, long or out of range, or ends a phrase short, has no rhythm" {
  expect rhythm_from_digits(
    each(
      "",
      "222",
      "21121122111",
      "2112112211122",
      "311211221112",
      "011211221112",
      "211111221112",
      "211211211112",
      "211211221111",
      " 211211221112",
      "é1211221112",
      "abc",
    )
  ) is none
}
