test "a value needs more than the majority, so a tie has no winner" {
  expect winner(["Elm", "Elk", "Elm"], 66) == some("Elm")
  expect winner(["Elm", "Elk", "Elm"], 67) is none
  expect winner(["Elm", "Elk"], 50) is none
  expect winner(["Elm", "Elk", "Elm", "Oak"], 50) is none

  elms = List<Cell>.filled(99, "Elm")
  expect winner(elms + ["Elk"], 99) is none
  expect winner(elms + ["Elk", "Elm"], 99) == some("Elm")
}

test "a blank has no vote, but a space does" {
  expect winner([none, "", none, "555"], 99) == some("555")
  expect winner([" ", "555", " "], 50) == some(" ")
}

test "with no votes, the first row's cell wins" {
  expect winner(["", none, none], 50) == some("")
  expect winner([none, "", ""], 50) is some(none)
}
