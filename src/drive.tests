import ./fixtures { file_at }

// These times were worked out by hand.
test "an empty recall takes no time" { expect replay([]) == 0 }

test "files that follow each other stream without a pause" {
  // It reads 30 blocks, turns, winds back and turns again.
  expect replay([file_at(0, 10), file_at(10, 20)]) == 90 + 2500 + 60 + 2500
}

test "going back along a wrap takes two reversals" {
  expect replay([file_at(10, 20), file_at(0, 10)]) == (20 + 60) + (5000 + 60 + 30) + (5000 + 20)
}

test "a file on an inward wrap is read on the way home" {
  expect replay([file_at(99_000, 100)]) == (500 + 2000 + 2500) + 300 + (500 + 1800 + 2500)
}

test "a file in another band costs a band change each way" {
  expect replay([file_at(52 * 50_000, 1)]) == 2500 + 3 + (2500 + 5000 + 2)
}

test "a file can run over the end of a wrap" {
  expect replay([file_at(49_990, 30)]) == 99_980 + (90 + 500 + 2500) + (500 + 99_960 + 2500)
}

test "a file can fill the tape" {
  expect replay([file_at(0, 10_400_000)]) == 31_200_000 + 207 * 3000 + 3 * 2000 + (2500 + 2500)
}
