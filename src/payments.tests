// These tests edit the list between runs. They know which weighing each row really is, which the
// program has to work out.
import ./codes
import ./desk
import ./ledger
import ./verdicts { Verdict }

const sack = Voucher { day: 2564, plastic: :pet, weight: 1250 }
const bag = Voucher { day: 2564, plastic: :pp, weight: 500 }

// Some of these share a name, a code or a ticket.
const first_list: List<Weighing> = [
  Weighing { ticket: 0, collector: "Bisi", voucher: bag, value: 600 },
  Weighing { ticket: 1, collector: "Musa", voucher: bag, value: 600 },
  Weighing { ticket: 2, collector: "Musa", voucher: sack, value: 1875 },
  Weighing { ticket: 3, collector: "Amina", voucher: sack, value: 1875 },
  Weighing { ticket: 1, collector: "Bisi", voucher: Voucher { ..bag, day: 2565 }, value: 600 },
]

type Id = Int where 0 <= it < 5
type Renumbering = shift_up | shift_down | swap(Id, Id)
type Correction = price | weight | name | remove_or_restore

type Kiosk { rows: List<Weighing>, removed: Set<Id> = Set(), file: Text = "" }

fn Kiosk.renumber(edit self, how: Renumbering) {
  match how {
    :shift_up => for edit row in @rows { row.ticket += 1 }
    :shift_down => if @rows.all(row => row.ticket > 0) {
      for edit row in @rows { row.ticket -= 1 }
    }
    :swap(a, b) => if @rows[a].voucher.day == @rows[b].voucher.day {
      (@rows[a].ticket, @rows[b].ticket) = (@rows[b].ticket, @rows[a].ticket)
    }
  }
}

fn Kiosk.correct(edit self, id: Id, what: Correction) {
  match what {
    :price => @rows[id].value += 1
    :weight => @rows[id].voucher.weight += 1
    :name => @rows[id].collector.add("'")
    :remove_or_restore => if not @removed.add(id) { _ = @removed.swap_remove(id) }
  }
}

fn Kiosk.list(self) -> List<Weighing> {
  var list = List<Weighing>()
  for at, row in @rows {
    if not @removed.any(gone => gone == at) { list.push(row) }
  }

  list
}

// One run, in which the clerk enters this weighing's code and ticket as they now are.
fn Kiosk.hand_in(edit self, id: Id, is_short: Bool = false) -> Verdict {
  var recorded = ledger.parse(@file), label = @rows[id].label()
  if is_short { label.serial = none }
  line = "{codes.show(codes.encode(label))}#{@rows[id].ticket}"
  earlier = recorded.size
  answers = desk.settle([line], @list(), edit recorded)
  @file = ledger.append(@file, recorded[earlier..])
  answers[0].outcome.verdict() else panic("the code is valid")
}

test "however the list is renumbered, each weighing is paid once and told the truth" (
  visits: List<(Renumbering, Id)>,
) {
  var kiosk = Kiosk { rows: first_list }, paid_as = Map<Id, Weighing>()
  for (renumbering, id) in visits {
    kiosk.renumber(renumbering)
    row = kiosk.rows[id]
    match kiosk.hand_in(id) {
      :pay(weighing) => {
        expect weighing == row and not paid_as.has(id)
        paid_as[id] = weighing
      }
      :already_paid(paid) => expect paid_as.get(id).map(own => Payment.of(own)) == paid

      // Only Musa has two weighings on one day, so only his can be mixed up.
      :may_be_paid(paid) => expect row.collector == "Musa" and paid.collector == "Musa"
      else => panic("the code and the ticket are on the list")
    }
  }
}

type Step = hand_in(Id) | renumber(Renumbering) | correct(Id, Correction)

test "no edit gets a weighing paid again, while it keeps its code, its ticket or its name" (
  steps: List<Step>,
) {
  var kiosk = Kiosk { rows: first_list }, history = List<(Id, Weighing)>()
  for step in steps + [0, 1, 2, 3, 4].map(id => Step.hand_in(Id(id))) {
    match step {
      :renumber(how) => kiosk.renumber(how)
      :correct(id, what) => kiosk.correct(id, what)
      :hand_in(id) => if kiosk.hand_in(id) is :pay(now) {
        expect now == kiosk.rows[id] and not kiosk.removed.has(id)
        for (earlier_id, then) in history {
          if earlier_id != id { continue }
          expect then.voucher != now.voucher and then.ticket != now.ticket
          expect then.collector != now.collector
        }

        history.push((id, now))
      }
    }
  }
}

test "a collector's equal weighings never bring in more than they're worth" (
  visits: List<(Renumbering, Id)>,
) {
  rows = [0, 1, 2, 3, 4].map(ticket => {
    Weighing { ticket, collector: "Musa", voucher: bag, value: Naira.units(60000 + ticket % 3) }
  })

  var kiosk = Kiosk { rows }, owed = rows.map(row => row.value)
  for (renumbering, id) in visits {
    kiosk.renumber(renumbering)
    if kiosk.hand_in(id) is :pay(weighing) {
      at = owed.find(weighing.value) else panic("that much isn't owed")
      _ = owed.remove(at)
    }
  }
}

table Holder | collector: Str {
  nobody     | ""
  bisi       | "Bisi"
  musa       | "Musa"
}

// There are so few choices that rows often share a name, a code or a value.
data Load { holder: Holder, is_sack: Bool, is_next_day: Bool, is_dearer: Bool }

fn Kiosk.add(edit self, load: Load) {
  var voucher = if load.is_sack { sack } else { bag }
  if load.is_next_day { voucher.day += 1 }
  ticket = @rows.count(row => row.voucher.day == voucher.day)
  value: Naira = if load.is_dearer { 650 } else { 600 }
  @rows.push(Weighing { ticket, collector: load.holder.collector, voucher, value })
}

test "on a list that's only added to, each weighing is paid just once, with or without a name" (
  arrivals: [(Load, List<Id>); 5],
) {
  var kiosk = Kiosk { rows: [] }, paid = Set<Id>()
  for (load, visits) in arrivals {
    kiosk.add(load)
    for id in visits.filter(id => id < kiosk.rows.size) {
      row = kiosk.rows[id]
      expect kiosk.hand_in(id)
        == if paid.add(id) { :pay(row) } else { :already_paid(Payment.of(row)) }
    }
  }

  for id in 0..5 {
    expect (kiosk.hand_in(Id(id)) is :pay(_)) == paid.add(Id(id))
  }
}

test "however the list is edited, no code is paid more often than the list has it" (
  holders: [Holder; 5],
  rounds: [List<Step>; 3],
) {
  var kiosk = Kiosk { rows: [] }, paid = List<Voucher>()
  for holder in holders {
    kiosk.add(Load { holder, is_sack: false, is_next_day: false, is_dearer: false })
  }

  everyone = [0, 1, 2, 3, 4].map(id => Step.hand_in(Id(id)))
  for step in rounds.flat_map(steps => steps + everyone) {
    match step {
      :renumber(how) => kiosk.renumber(how)
      :correct(id, what) => kiosk.correct(id, what)
      :hand_in(id) => if kiosk.hand_in(id) is :pay(now) {
        paid.push(now.voucher)
        expect paid.count(voucher => voucher == now.voucher)
          <= kiosk.list().count(row => row.voucher == now.voucher)
      }
    }
  }
}

type SerialStep = by_short_code(Id) | redate(Id) | other(Step)

test "with serials, no edit gets a weighing paid twice, or holds up a long code" (
  holders: [Holder; 5],
  steps: List<SerialStep>,
) {
  var kiosk = Kiosk { rows: [] }, paid = Set<Id>()
  for at, holder in holders {
    kiosk.add(Load { holder, is_sack: false, is_next_day: false, is_dearer: false })
    kiosk.rows[at].serial = Serial(1001 + at)
  }

  for step in steps + [0, 1, 2, 3, 4].map(id => SerialStep.other(:hand_in(Id(id)))) {
    match step {
      :redate(id) => kiosk.rows[id].voucher.day += 1
      :other(:renumber(how)) => kiosk.renumber(how)
      :other(:correct(id, what)) => kiosk.correct(id, what)
      :other(:hand_in(id)) => {
        is_owed = not kiosk.removed.has(id) and paid.add(id)
        verdict = kiosk.hand_in(id)
        expect if is_owed { verdict == :pay(kiosk.rows[id]) } else { verdict is not :pay(_) }
      }
      :by_short_code(id) => if kiosk.hand_in(id, is_short: true) is :pay(now) {
        expect now == kiosk.rows[id] and paid.add(id)
      }
    }
  }
}

test "on a list that's only added to, rows with and without serials are paid once by either code" (
  arrivals: [(Load, Bool, List<(Id, Bool)>); 5],
) {
  var kiosk = Kiosk { rows: [] }, paid = Set<Id>()
  for at, (load, has_serial, visits) in arrivals {
    kiosk.add(load)
    if has_serial { kiosk.rows[at].serial = Serial(1001 + at) }
    for (id, is_short) in visits.filter(((id, _)) => id <= at) {
      row = kiosk.rows[id]
      expect kiosk.hand_in(id, is_short)
        == if paid.add(id) { :pay(row) } else { :already_paid(Payment.of(row)) }
    }
  }
}
