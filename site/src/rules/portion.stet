// Every ingredient is counted in whole units.
pub const units_per_gram = 1000

// The kitchen has less than a kilogram of anything.
pub const most_units = 1000 * units_per_gram
pub type Count = Int where 0 <= it <= most_units

// The cooking moves on in ticks.
pub const tick_seconds = 1.0 / 30.0

// A share of a count.
//
// A tenth of three droplets would always round to none, and they'd never break. So `luck`, a random
// number from 0 up to 1, decides which way to round, and the share comes out right on average.
pub data Portion { share: F64, luck: F64 = 0.0 }

// One tick's part of a share that's taken each second.
pub fn each_second(share: F64, luck: F64) -> Portion {
  Portion { share: share * tick_seconds, luck }
}

pub fn Portion.of(self, count: Count) -> Count {
  claim result <= count

  (F64(count) * @share + @luck).floor().to_int_clamped(0, count)
}

pub fn Portion.times(self, factor: F64) -> Portion { Portion { ..self, share: @share * factor } }

expect Portion { share: 0.25 }.of(100) == 25
expect Portion { share: 0.1, luck: 0.6 }.of(3) == 0
expect Portion { share: 0.1, luck: 0.8 }.of(3) == 1
expect Portion { share: 0.5 }.times(4.0).of(7) == 7
