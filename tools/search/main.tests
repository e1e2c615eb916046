const saved: Str = embed "../../site/src/rules/attempts.txt"

test "the search still finds the drafts that the page uses" {
  set_time_limit(2m)
  expect saved.lines().size == 999
  for number in [3, 417, 999] { expect line_for(number) == saved.lines()[number - 1] }
}
