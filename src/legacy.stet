// The kiosk's old C module, in legacy/. legacy.c answers the port.

import ./vouchers { Voucher }

// The numbers in a code, as C's `struct voucher` has them.
pub data Fields { day: Int, resin: Int, weight: Int }

pub port Legacy {
  // Returns none if a field is out of range.
  make(fields: Fields) readonly -> Text?
  decode(text: [u8]) readonly -> Fields?
}

pub fn Fields.of(voucher: Voucher) -> Fields {
  Fields { day: voucher.day, resin: voucher.plastic.resin, weight: voucher.weight }
}
