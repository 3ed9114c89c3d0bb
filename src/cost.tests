import ./fixtures { Crowded, file_at }

test "a hop costs more backward than forward" {
  near = Spot { wrap: 0, offset: 100 }
  far = Spot { wrap: 2, offset: 400 }
  expect hop_ms(near, far) == 600 + 500
  expect hop_ms(far, near) == 600 + 500 + 5000
}

test "on an inward wrap, forward is toward the load point" {
  near = Spot { wrap: 1, offset: 100 }
  far = Spot { wrap: 1, offset: 400 }
  expect hop_ms(far, near) == 600
  expect hop_ms(near, far) == 600 + 5000
}

test "a file that just fills a wrap needs no turn" {
  expect read_ms(file_at(0, 50_000)) == 150_000
  expect read_ms(file_at(0, 50_001)) == 150_003 + 3000
}

test "cutting a file in two doesn't change the time to read it" (crowded: Crowded) {
  file = crowded.file()
  for cut in 1..file.blocks {
    halves = [file_at(file.address, cut), file_at(file.address + cut, file.blocks - cut)]
    expect predict_ms(halves) == predict_ms([file])
  }
}

test "the drive takes the predicted time, at the ends of wraps" (crowd: List<Crowded>) {
  order = crowd.map(crowded => crowded.file())
  expect predict_ms(order) == drive.replay(order)
}

test "the drive takes the predicted time, for any files" (order: List<File>) {
  expect predict_ms(order) == drive.replay(order)
}
