// What has been paid.

import ./vouchers { Voucher }
import ./weighings { Naira, Ticket, Weighing }

// A weighing as it was listed when it was paid. `collector` is empty if the list gave no name, or
// if the payment was made before names were recorded.
pub data Payment { ticket: Ticket, collector: Text, voucher: Voucher, value: Naira }

pub fn Payment.of(weighing: Weighing) -> Payment {
  Payment {
    ticket: weighing.ticket,
    collector: weighing.collector,
    voucher: weighing.voucher,
    value: weighing.value,
  }
}

// The list may have been edited since this was paid, so neither its ticket nor its code is enough
// to find its row. A weighing that has one of them is in doubt until the collector's name clears
// it.
pub fn Payment.may_be_for(self, weighing: Weighing, list: [Weighing]) -> Bool {
  has_ticket = weighing.voucher.day == @voucher.day and weighing.ticket == @ticket
  if not has_ticket and weighing.voucher != @voucher { return false }

  is_still_listed = list.any(row => row.voucher == @voucher and row.collector == @collector)
  if @collector.is_empty() or not is_still_listed { return true }
  if weighing.collector != @collector { return false }

  // This collector's own ticket may have had its weight corrected. Their other weighings with this
  // code are cleared only if the row that was paid is unchanged.
  has_ticket or not list.any(row => Payment.of(row) == self)
}

pub fn Payment.is_surely_for(self, weighing: Weighing, list: [Weighing]) -> Bool {
  (@collector.is_empty() or @collector == weighing.collector)
    and list.all(row => @may_be_for(row, list) == (row == weighing))
}
