import ./building { branch, delay }

test "a point hears what leads to it, and not the branches beside it" {
  (first, left, right, last) = (delay(1, id: 0), delay(2, id: 3), delay(3, id: 5), delay(4, id: 7))
  both = Stage.split(1, [branch("a", [left], id: 2), branch("b", [right], id: 4)], 6)
  path = [first, both, last]
  expect upstream(path, each(0, 1, 2, 4)) == some([first])
  expect upstream(path, 3) == some([first, left])
  expect upstream(path, 5) == some([first, right])
  expect upstream(path, 6) == some([first, both])
  expect upstream(path, 7) == some([first, both, last])
  expect upstream(path, 8) is none
}
