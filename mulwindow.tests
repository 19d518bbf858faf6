import /tests/model { junk, ones }

test "a full product of two words by two" {
  var out = [junk; 4], scratch = List.filled(scratch_size(2, 2), junk)
  work = full(edit out, [ones, ones], [ones, ones], edit scratch)
  expect out == [1, 0, ones - 1, ones]
  expect work.multiplications == 4
}
