# Notes

## Open questions
- **What if two weighings have the same day, plastic and weight?** A code holds nothing else, so
  their vouchers are identical, and paying each on sight would let one be paid twice. For now the
  command asks whose voucher it is, and pays only the ticket that the clerk then names.
- **What if a damaged code fits one unclaimed weighing, and also one that's paid?** The spec's rule
  on repairs would allow it, but it may be a second spelling of the paid voucher. For now it asks.
- **Where does a voucher's value come from?** The spec gives no prices. For now each row of the
  weighing list has the price per kilogram that was agreed at the scale.

## Rules that must always hold
1. A code that the old decoder accepts gives exactly the same day, plastic and weight, and is never
   repaired into another voucher.
2. A damaged code is repaired only when it has a single reading, and that weighing is unclaimed.
3. No voucher is paid twice, however it's spelled, in one run or in several.
4. Only a weighing on the list is paid, and for its own value.
5. When the clerk is told to ask about a character, that character really is in doubt.
6. The clerk is never told to pay until the payment has been recorded.
