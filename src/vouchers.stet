// What a voucher says. The ranges are those of the old format, in legacy/voucher.h.

import time

pub type Day = Int where 0 <= it <= 32767     // Days since 1 January 2020.
pub type Weight = Int where 1 <= it <= 32767  // Steps of 10 g.
pub type Kg = Decimal(2)

// The number that's printed in the voucher book. The old format has no room for it.
pub type Serial = Int where 1 <= it <= 1048575

const first_date = time.Date { year: 2020, month: 1, day: 1 }

pub table Plastic | resin: Int {
  pet             | 1
  hdpe            | 2
  pvc             | 3
  ldpe            | 4
  pp              | 5
  ps              | 6
  other           | 7
}

pub data Voucher { day: Day, plastic: Plastic, weight: Weight }

pub Voucher is Shown {
  fn text(self) -> Text { "{@kg()} kg {@plastic.label()} on {@date()}" }
}

// What a code says. A long code has a serial, and a short one doesn't.
pub data Label { voucher: Voucher, serial: Serial? = none }

// Whether this is the short code or the long one of a row or a payment that has these fields.
pub fn Label.fits(self, voucher: Voucher, serial: Serial?) -> Bool {
  self == Label { voucher } or self == Label { voucher, serial }
}

pub table BadField | message: Str {
  date             | "the date has to be from 2020-01-01 to 2109-09-18"
  plastic          | "the plastic has to be PET, HDPE, PVC, LDPE, PP, PS or OTHER"
  weight           | "the weight has to be from 0.01 to 327.67 kg"
  serial           | "the serial has to be blank, or a whole number from 1 to 1048575"
}

// Returns none for a blank cell.
pub fn read_serial(cell: Str) -> Serial? {
  if cell.is_empty() { return none }
  number = cell.parse_digits(10) else fail BadField.serial
  serial = Serial.of(number) else fail BadField.serial
  serial
}

pub fn Voucher.of(date: time.Date, plastic: Str, kg: Kg) -> Voucher {
  claim if succeeds {
    first_date.day_number() + result.day == date.day_number()
      and result.plastic.name == plastic.lower_ascii()
      and result.weight == kg.units
  }

  Voucher {
    day: Day.of(time.days_between(first_date, date)) else fail BadField.date,
    plastic: Plastic.from_name(plastic.lower_ascii()) else fail BadField.plastic,
    weight: Weight.of(kg.units) else fail BadField.weight,
  }
}

pub fn Voucher.date(self) -> time.Date { time.Date.from_day_number(first_date.day_number() + @day) }

pub fn Voucher.kg(self) -> Kg { Kg.units(@weight) }

pub fn Plastic.label(self) -> Text { @name.upper_ascii() }

pub fn Plastic.of_resin(resin: Int) -> Plastic? {
  Plastic.all.first_where(plastic => plastic.resin == resin)
}
