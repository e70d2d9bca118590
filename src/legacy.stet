// The kiosk's old C module, in legacy/. legacy.c answers the port.

import ./vouchers { Label, Voucher }

// The numbers in a code, as C's `struct voucher` has them.
pub data Fields { day: Int, resin: Int, weight: Int }

pub port Legacy {
  // Returns none if a field is out of range.
  make(fields: Fields) readonly -> Text?
  decode(text: [u8]) readonly -> Fields?
}

pub fn Fields.of(voucher: Voucher) -> Fields {
  Fields { day: voucher.day, resin: voucher.plastic.resin, weight: voucher.weight }
}

// Returns none unless this is what a short code says.
pub fn Fields.of_short(label: Label?) -> Fields? {
  found = try label
  if found.serial is none { Fields.of(found.voucher) } else { none }
}
