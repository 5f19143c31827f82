// These are out of order on purpose.
const bands: List<Band> = [
  Band { min_frames: 8, rate: 200 },
  Band { min_frames: 4, rate: 120.50 },
  Band { min_frames: 6, rate: 160 },
]

fn found(frames: Frames) -> Inspection {
  Inspection {
    id: 1,
    placement_id: 1,
    hive_id: 1,
    inspector_id: 1,
    frames,
    inspected_at: Moment.epoch(),
    voided_at: none,
    voided_by: none,
  }
}

fn sampled(frames: Frames) -> Slot { Slot { original: found(frames) } }

test "the average picks the band, and unsampled hives are paid at its rate too" {
  earned = earnings(bands, [sampled(3), Slot {}, sampled(9)])
  expect earned.average_frames() == some(6)
  expect earned.amount == 480
  expect earnings(bands, [sampled(4)]).amount == 120.50
  expect earnings(bands, [sampled(100)]).amount == 200
}

test "an average just under a band isn't rounded up into it" {
  earned = earnings(bands, List.filled(999, sampled(8)) + [sampled(7)])
  expect earned.average_frames() == some(7.99)
  expect earned.amount == 160_000
}

test "nothing is owed below the lowest band, or with no sample" {
  expect earnings(bands, [sampled(3), sampled(4)]).amount == 0

  unsampled = earnings([Band { min_frames: 0, rate: 50 }], [Slot {}])
  expect unsampled.amount == 0 and unsampled.average_frames() is none
}

test "an inspected replacement takes the original's place in the average, even if it's weaker" {
  expect earnings(bands, [Slot { original: found(2), replacement: found(8) }]).amount == 200
  expect earnings(bands, [Slot { original: found(4), replacement: found(1) }]).amount == 0
}

test "the average that's shown agrees with the band" (slots: List<Slot>, min_frames: Frames) {
  earned = earnings([Band { min_frames, rate: 1 }], slots)
  seems_reached = earned.average_frames() is some(average) and average >= Average(min_frames)
  expect seems_reached == (earned.band is not none)
}
