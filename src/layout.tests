import ./samples { oak_beam, oak_log }

const needs: List<Batch> = [
  Batch { beam: oak_beam(150, 200, 3_000), quantity: 9 },
  Batch { beam: oak_beam(100, 100, 1_000), quantity: 9 },
]

test "each beam follows an allowance, and the last may end where the log does" {
  expect lay_out([0, 1], oak_log(4_020, 300, 240), needs, 10) == [
    Cut { need: 0, start_mm: 10, end_mm: 3_010 },
    Cut { need: 1, start_mm: 3_020, end_mm: 4_020 },
  ]
}
