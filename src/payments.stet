// What has been paid.

import ./vouchers { Voucher }
import ./weighings { Naira, Ticket, Weighing }

// A weighing as it was listed when it was paid. `collector` is empty if the list gave no name, or
// if the payment was made before names were recorded.
pub data Payment { ticket: Ticket, collector: Text, voucher: Voucher, value: Naira }

pub fn Payment.of(weighing: Weighing) -> Payment {
  Payment {
    ticket: weighing.ticket,
    collector: weighing.collector,
    voucher: weighing.voucher,
    value: weighing.value,
  }
}
