fn good(position: Size) -> Reading { Reading { position, signal: :good } }
fn bad(position: Size) -> Reading { Reading { position, signal: :bad } }

// The suspects on a path of six components.
fn suspected(readings: [Reading]) -> List<Int> {
  [0, 1, 2, 3, 4, 5].filter(position => suspects(6, readings).has(position))
}

test "the suspects follow the last good reading, and include the first bad one" {
  expect suspected([good(1), bad(4)]) == [2, 3, 4]
  expect suspected([good(2), bad(3)]) == [3]
  expect suspected([bad(0)]) == [0]
}

test "last and first go by the signal, and not by when the readings were taken" {
  expect suspected([bad(5), good(2), bad(4), good(0)]) == [3, 4]
}

test "without a good or a bad reading, the suspects run to that end of the path" {
  expect suspected([]) == [0, 1, 2, 3, 4, 5]
  expect suspected([good(3)]) == [4, 5]
  expect suspected([bad(1)]) == [0, 1]
}

test "a signal that's good at the very end leaves no suspect, but is no contradiction" {
  expect suspected([good(5)]).is_empty() and not is_contradictory([good(5)])
}

test "a good reading at or after a bad one is a contradiction" {
  expect is_contradictory([bad(2), good(each(2, 3))])
  expect is_contradictory([bad(5), good(3), bad(1)])
  expect not is_contradictory([bad(2), good(1), bad(2), bad(4)])
  expect not is_contradictory([])
}
