#include "voucher.h"

#include <string.h>

#define FIELD_DIGITS 7
#define ALL_DIGITS 9

static const char alphabet[] = "0123456789ABCDEFGHJKMNPQRSTVWXYZ";

static int is_in_range(const struct voucher *voucher) {
  return voucher->day >= 0 && voucher->day <= 32767 &&
         voucher->resin >= 1 && voucher->resin <= 7 &&
         voucher->weight >= 1 && voucher->weight <= 32767;
}

static int check_number(const int *digits) {
  int i, remainder = 0;

  for (i = 0; i < FIELD_DIGITS; i++) remainder = (remainder * 32 + digits[i]) % 97;
  return 98 - remainder * 100 % 97;
}

/* Returns -1 for a character that isn't in the alphabet. */
static int digit_of(char c) {
  const char *found;

  if (c >= 'a' && c <= 'z') c = (char)(c - 'a' + 'A');
  if (c == 'O') c = '0';
  if (c == 'I' || c == 'L') c = '1';
  found = memchr(alphabet, c, 32);
  return found ? (int)(found - alphabet) : -1;
}

static void put_three(int *digits, long number) {
  digits[0] = (int)(number >> 10);
  digits[1] = (int)(number >> 5 & 31);
  digits[2] = (int)(number & 31);
}

static long get_three(const int *digits) {
  return (long)digits[0] << 10 | digits[1] << 5 | digits[2];
}

enum voucher_status voucher_make(const struct voucher *voucher, char code[VOUCHER_CODE_SIZE]) {
  int digits[ALL_DIGITS], check, i;

  if (!is_in_range(voucher)) return VOUCHER_BAD_FIELD;

  put_three(digits, voucher->day);
  digits[3] = (int)voucher->resin;
  put_three(digits + 4, voucher->weight);
  check = check_number(digits);
  digits[7] = check / 10;
  digits[8] = check % 10;

  for (i = 0; i < ALL_DIGITS; i++) {
    if (i == 3 || i == 4 || i == 7) *code++ = '-';
    *code++ = alphabet[digits[i]];
  }
  *code = '\0';
  return VOUCHER_OK;
}

enum voucher_status voucher_decode(const char *text, size_t size, struct voucher *voucher) {
  int digits[ALL_DIGITS], count = 0;
  struct voucher decoded;
  size_t i;

  for (i = 0; i < size; i++) {
    if (text[i] == '-' || text[i] == ' ') continue;
    if (count == ALL_DIGITS) return VOUCHER_BAD_LENGTH;
    digits[count] = digit_of(text[i]);
    if (digits[count] < 0) return VOUCHER_BAD_CHARACTER;
    count++;
  }
  if (count != ALL_DIGITS) return VOUCHER_BAD_LENGTH;
  if (digits[7] > 9 || digits[8] > 9) return VOUCHER_BAD_CHARACTER;
  if (digits[7] * 10 + digits[8] != check_number(digits)) return VOUCHER_BAD_CHECK;

  decoded.day = get_three(digits);
  decoded.resin = digits[3];
  decoded.weight = get_three(digits + 4);
  if (!is_in_range(&decoded)) return VOUCHER_BAD_FIELD;

  *voucher = decoded;
  return VOUCHER_OK;
}
