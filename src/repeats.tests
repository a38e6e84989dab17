import ./samples { recorded }

test "readings agree if one length is within the tolerance of them all" {
  expect least_to_set_aside(recorded(3, "AB 4000, BC 3000, BA 4010")) == [[]]
  expect least_to_set_aside(recorded(3, "AB 4000, BC 3000, BA 4011")) == [[2], [0]]
  expect least_to_set_aside(recorded(3, "AB 4000, AB 4010, AB 4020")) == [[2], [0]]
}

test "a majority wins, and each side of a tie is tried" {
  taken = recorded(3, "AB 4400, BC 3000, AB 4000, BC 3300, AB 4002")
  expect least_to_set_aside(taken) == [[0, 3], [0, 1]]
}

test "too many ties aren't tried" {
  six =
    "AB 100, AB 200, BC 100, BC 200, CD 100, CD 200, DE 100, DE 200, EA 100, EA 200, AC 9, AC 90"
  expect least_to_set_aside(recorded(5, six)).size == 64
  expect least_to_set_aside(recorded(5, "{six}, AD 100, AD 200")).is_empty()
}
