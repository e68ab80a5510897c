// What each failure says when it's printed.

import mvmap { Full, Refusal, UnorderedKey }

test "each failure says what went wrong" {
  expect "{Full {}}" == "the map has no room for this write"
  expect "{UnorderedKey {}}" == "this batch has a key with no place in the order, such as a NaN"
  expect "{Refusal.released}" == "the snapshot has been released"
  expect "{Refusal.other_map}" == "the snapshot belongs to another map"
}
