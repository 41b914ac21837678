test "the first scene is as README.md shows it" {
  expect describe([walker, car]) == [
    "straight on  track 1 in 3.01 s  clear at 2 m/s²",
    "pull out     track 2 in 3.42 s  clear at 4 m/s²",
    "turn right   no threat          clear at 0.5 m/s²",
  ]
}

test "the demo advises the plan that's only struck by a car close behind" {
  expect describe_advice([walker, follower]) == [
    "0.5 m/s²  track 1 in 3.30 s, strike speed 6.4 m/s",
    "2 m/s²    track 3 from behind in 3.66 s, strike speed 0.0 m/s",
    "4 m/s²    track 3 from behind in 2.81 s, strike speed 0.0 m/s",
    "brake at 2 m/s², which is struck but strikes nothing",
  ]
}
