// What one beekeeper earns on one contract.
import json { Json }
import sql { Row }

// A colony's strength: how many of its hive's frames are covered with bees.
pub type Frames = Int where 0 <= it <= 100

pub type Money = Decimal(2)
pub type Rate = Money where 0 <= it <= 1_000_000

// An average of `min_frames` or more earns `rate` for each hive, unless it reaches a higher band.
pub data Band is Json, Row { min_frames: Frames, rate: Rate }

pub data Inspection is Row {
  id: Int,
  placement_id: Int,
  hive_id: Int,
  inspector_id: Int,
  frames: Frames,
  inspected_at: Moment,
  voided_at: Moment?,
  voided_by: Int?,
}

pub Inspection is Json { writes_null = true }

// Only an inspection that isn't void can be given to a slot, and so count toward an amount.
pub type Standing = Inspection where it.voided_at is none

// One of the hives that a contract asks for. It has the latest inspection of the hive that first
// filled it, and of that hive's replacement.
pub data Slot { original: Standing? = none, replacement: Standing? = none }

// The weak original counts until its replacement is inspected. Otherwise a beekeeper could raise
// the average by swapping it for an empty box.
fn Slot.counted(self) -> Inspection? {
  claim if @replacement is not none { result == @replacement } else { result == @original }

  @replacement else @original
}

spec fn total_frames(sample: [Inspection]) -> Int { sample.sum(inspection => inspection.frames) }

// Whether the average is at least `frames`. Nothing is rounded, and an empty sample has no average.
spec fn reaches(sample: [Inspection], frames: Int) -> Bool {
  sample.size > 0 and total_frames(sample) >= frames * sample.size
}

spec fn is_highest_reached(band: Band, bands: [Band], sample: [Inspection]) -> Bool {
  bands.has(band) and reaches(sample, band.min_frames) and every other in bands {
    if reaches(sample, other.min_frames) { other.min_frames <= band.min_frames }
  }
}

fn band_for(bands: [Band], sample: [Inspection]) -> Band? {
  claim if result is some(band) { is_highest_reached(band, bands, sample) }
  claim if result is none {
    every band in bands { not reaches(sample, band.min_frames) }
  }

  if sample.is_empty() { return none }
  total = sample.sum(inspection => Int(inspection.frames))
  bands.filter(band => total >= band.min_frames * sample.size).max_by(band => band.min_frames)
}

// `sample` has the inspections that chose the band.
pub data Earnings { hives: Int, sample: List<Inspection>, band: Band?, amount: Money }

pub fn earnings(bands: [Band], slots: [Slot]) -> Earnings {
  claim result.hives == slots.size
  claim result.sample == slots.filter_map(slot => slot.counted())
  claim if result.band is some(band) {
    is_highest_reached(band, bands, result.sample) and result.amount == band.rate * slots.size
  }

  claim if result.band is none {
    result.amount == 0 and every band in bands { not reaches(result.sample, band.min_frames) }
  }

  // A beekeeper is never charged, and a grower never pays more than one agreed rate for each slot.
  claim result.amount >= 0
  claim result.amount == 0 or any band in bands { result.amount <= band.rate * slots.size }

  sample = slots.filter_map(slot => slot.counted())
  band = band_for(bands, sample)
  amount: Money = if band is some(reached) { reached.rate * slots.size } else { 0 }
  Earnings { hives: slots.size, sample, band, amount }
}

pub type Average = Decimal(2)

// This is only for show. It's rounded down, so that it never seems to reach a band that it missed.
pub fn Earnings.average_frames(self) -> Average? {
  if @sample.is_empty() { return none }
  Average(@sample.sum(inspection => Int(inspection.frames))).div(@sample.size, :down)
}

spec fn averages_at_most(a: [Inspection], b: [Inspection]) -> Bool {
  b.size > 0 and total_frames(a) * b.size <= total_frames(b) * a.size
}

// If a contract's rates rise with strength, a higher average never earns less for as many slots.
pub proof fn stronger_never_earns_less(bands: [Band], weaker: [Slot], stronger: [Slot]) {
  require weaker.size == stronger.size
  require every low in bands {
    every high in bands {
      if low.min_frames <= high.min_frames { low.rate <= high.rate }
    }
  }

  require averages_at_most(earnings(bands, weaker).sample, earnings(bands, stronger).sample)

  claim earnings(bands, weaker).amount <= earnings(bands, stronger).amount
}
