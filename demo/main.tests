test "the first scene is as README.md shows it" {
  expect describe([walker, car]) == [
    "straight on  track 1 in 3.01 s  clear at 2 m/s²",
    "pull out     track 2 in 3.42 s  clear at 4 m/s²",
    "turn right   no threat          clear at 0.5 m/s²",
  ]
}
