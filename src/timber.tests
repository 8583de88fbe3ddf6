import ./samples { oak_beam, oak_log }

// A beam of 150 by 200 has a diagonal of exactly 250.
test "a diagonal may touch the bark, and go no further" {
  beam = oak_beam(150, 200, 3_000)
  expect oak_log(4_000, 270, 270, bark_mm: 10).holds(beam, 4_000)
  expect not oak_log(4_000, 269, 269, bark_mm: 10).holds(beam, 0)
  expect not oak_log(4_000, 270, 270, bark_mm: 11).holds(beam, 0)
}

test "a beam fits as far as the taper allows, to the millimeter" {
  (log, beam) = (oak_log(5_000, 300, 250, bark_mm: 10), oak_beam(150, 200, 3_000))
  expect log.holds(beam, 3_000)
  expect not log.holds(beam, 3_001)
}

test "nothing fits past the end of a log, or in one that's all bark" {
  expect not oak_log(4_000, 900, 900).holds(oak_beam(10, 10, 300), 4_001)
  expect not oak_log(4_000, 20, 20, bark_mm: 200).holds(oak_beam(10, 10, 300), 300)
}

test "the largest sizes don't overflow" {
  expect oak_log(30_000, 5_000, 5_000).holds(oak_beam(2_000, 2_000, 30_000), 30_000)
}

test "a log suits beams of its species, and of its grade or a worse one" {
  log = oak_log(4_000, 300, 300, grade: :b)
  expect Grade.all.filter(grade => log.suits(oak_beam(100, 100, 1_000, grade))) == [:b, :c, :d]
  expect not log.suits(Beam { ..oak_beam(100, 100, 1_000), species: "ash" })
}

test "a beam's reach is the last millimeter at which it fits" {
  beam = oak_beam(150, 200, 3_000)
  expect oak_log(5_000, 300, 250, bark_mm: 10).reach(beam) == 3_000
  expect oak_log(5_000, 270, 269, bark_mm: 10).reach(beam) == 0
  expect oak_log(5_000, 270, 270, bark_mm: 10).reach(beam) == 5_000
  expect oak_log(30_000, 5_000, 1).reach(oak_beam(2_000, 2_000, 300)) == 13_032
}
