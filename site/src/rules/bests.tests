test read {
  none                   => 0
  "1"                    => 1
  "12"                   => 12
  "13"                   => 0
  "-1"                   => 0
  "4.5"                  => 0
  ""                     => 0
  "null"                 => 0
  "99999999999999999999" => 0
}

fn bests_without(numbers: [Int]) -> List<Best> {
  List.filled_by(999, i => if numbers.has(i + 1) { 0 } else { 5 })
}

expect new_numbers(:classic, bests_without([1, 999])) == [1, 999]
expect new_numbers(:numbered(417), bests_without([417, 600])) == [600]
expect new_numbers(:numbered(1), bests_without([1])) == List.filled_by(998, i => i + 2)
expect new_numbers(:classic, bests_without([])).size == 999
