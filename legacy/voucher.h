/* Makes and decodes the codes on the kiosk's buyback vouchers.
 *
 * A code has nine characters, and is written as DDD-P-WWW-CC:
 *   DDD  the day, counted from 1 January 2020
 *   P    the plastic's resin number, from 1 to 7
 *   WWW  the weight, in steps of 10 g
 *   CC   two decimal check digits
 *
 * The first seven are a number N in Crockford's base 32, and CC is 98 - (100 N mod 97).
 */
#ifndef VOUCHER_H
#define VOUCHER_H

#include <stddef.h>

#define VOUCHER_CODE_SIZE 13 /* This includes the hyphens and the final zero byte. */

struct voucher {
  long day;    /* 0 to 32767 */
  long resin;  /* 1 to 7 */
  long weight; /* 1 to 32767 */
};

enum voucher_status {
  VOUCHER_OK,
  VOUCHER_BAD_LENGTH,
  VOUCHER_BAD_CHARACTER,
  VOUCHER_BAD_CHECK,
  VOUCHER_BAD_FIELD
};

/* Both functions leave their output alone unless they return VOUCHER_OK. */
enum voucher_status voucher_make(const struct voucher *voucher, char code[VOUCHER_CODE_SIZE]);

/* Ignores case, hyphens and spaces. It reads O as 0, and I and L as 1. */
enum voucher_status voucher_decode(const char *text, size_t size, struct voucher *voucher);

#endif
