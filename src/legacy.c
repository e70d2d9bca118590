// The C side of legacy.stet.
// files: legacy
// cc: -Ilegacy legacy/voucher.c
#include "stet.h"
#include "voucher.h"

static TextOrNone legacy_make(Fields fields) {
  struct voucher voucher = {.day = fields.day, .resin = fields.resin, .weight = fields.weight};
  char code[VOUCHER_CODE_SIZE];
  if (voucher_make(&voucher, code) != VOUCHER_OK) return (TextOrNone){.is_some = false};

  return (TextOrNone){.is_some = true, .value = stet_string(code)};
}

static FieldsOrNone legacy_decode(Bytes text) {
  struct voucher voucher;
  if (voucher_decode((const char *)text.data, text.size, &voucher) != VOUCHER_OK) {
    return (FieldsOrNone){.is_some = false};
  }

  Fields fields = {.day = voucher.day, .resin = voucher.resin, .weight = voucher.weight};
  return (FieldsOrNone){.is_some = true, .value = fields};
}
