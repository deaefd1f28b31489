import ./building { branch, delay }

test "a point hears what leads to it, and not the branches beside it" {
  (first, left, right, last) = (delay(1, id: 0), delay(2, id: 3), delay(3, id: 5), delay(4, id: 7))
  both = Stage.split(1, [branch("a", [left], id: 2), branch("b", [right], id: 4)], 6)
  path = [first, both, last]
  expect upstream(path, each(0, 1, 2, 4)) == some([first])
  expect upstream(path, 3) == some([first, left])
  expect upstream(path, 5) == some([first, right])
  expect upstream(path, 6) == some([first, both])
  expect upstream(path, 7) == some([first, both, last])
  expect upstream(path, 8) is none
}

test "a point in a nested split hears what came before each split that it's in" {
  inner = Stage.split(
    6,
    [
      branch("x", [delay(8, id: 8)], id: 7),
      branch("y", [delay(10, id: 10), delay(11, id: 11)], id: 9),
    ],
    12,
  )
  (first, lead, tail) = (delay(0, id: 0), delay(5, id: 5), delay(13, id: 13))
  outer = Stage.split(
    1,
    [branch("a", [delay(3, id: 3)], id: 2), branch("b", [lead, inner, tail], id: 4)],
    14,
  )
  path = [first, outer, delay(15, id: 15)]
  expect upstream(path, each(5, 6, 7, 9)) == some([first, lead])
  expect upstream(path, 8) == some([first, lead, delay(8, id: 8)])
  expect upstream(path, 10) == some([first, lead, delay(10, id: 10)])
  expect upstream(path, 12) == some([first, lead, inner])
  expect upstream(path, 13) == some([first, lead, inner, tail])
  expect upstream(path, 14) == some([first, outer])
}
