test "starts are kept and searched on both sides of the size where they widen" {
  last = Int(i32.max_value()) + each(-1, 0, 1)
  given: List<Counts> = [
    Counts {},
    Counts { bytes: 5, chars: 3, breaks: 0 },
    Counts { bytes: 9, chars: 4, breaks: 2 },
    Counts { bytes: last, chars: last - 5, breaks: last - 7 },
  ]

  var starts = Starts.new()
  for index, counts in given { starts.set(index, counts) }
  expect List.filled_by(4, index => starts.get(index)) == given
  expect [0, 4, 5, 9, last - 1].map(byte => starts.find(:bytes, byte)) == [0, 0, 1, 2, 2]
  expect [2, 3, last - 6].map(char => starts.find(:chars, char)) == [0, 1, 2]
  expect [0, 1, 2].map(line => starts.find(:breaks, line)) == [1, 1, 2]
}
