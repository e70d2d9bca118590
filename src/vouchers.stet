// What a voucher says. The ranges are those of the old format, in legacy/voucher.h.

pub type Day = Int where 0 <= it <= 32767     // Days since 1 January 2020.
pub type Weight = Int where 1 <= it <= 32767  // Steps of 10 g.

pub table Plastic | resin: Int {
  pet             | 1
  hdpe            | 2
  pvc             | 3
  ldpe            | 4
  pp              | 5
  ps              | 6
  other           | 7
}

pub data Voucher { day: Day, plastic: Plastic, weight: Weight }

pub fn Plastic.of_resin(resin: Int) -> Plastic? {
  Plastic.all.first_where(plastic => plastic.resin == resin)
}
