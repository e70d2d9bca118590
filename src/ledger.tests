const sack = Voucher { day: 2564, plastic: :pet, weight: 1250 }
const payment = Payment { ticket: 7, collector: "Amina", voucher: sack, value: 1875 }
const header = "date,ticket,plastic,kg,naira,collector\n"

expect append("", [payment]) == "{header}2027-01-08,7,PET,12.50,1875.00,Amina\n"

test "payments read back as they were added" (first: List<Payment>, second: List<Payment>) {
  // A name comes from the list, whose cells are trimmed and have no line breaks.
  (earlier, later) = (first.map(with_name_as_listed), second.map(with_name_as_listed))
  expect parse(append(append("", earlier), later)) == earlier + later
}

fn with_name_as_listed(paid: Payment) -> Payment {
  Payment {
    ..paid,
    collector: sheets.trimmed(paid.collector.replace("\n", " ").replace("\r", " ")),
  }
}

test "a file that was edited in a spreadsheet keeps its form" {
  edited =
    "\u{feff}ticket,note,collector,date,plastic,kg,naira\r\n1,\"late, wet\",Ada,2027-01-07,pp,2,180"
  expect append(edited, [payment]) == "{edited}\r\n7,,Amina,2027-01-08,PET,12.50,1875.00\r\n"
}

test "a file from before names were recorded gains their column, and keeps its form" {
  (names, row) =
    ("\u{feff}ticket,note,date,plastic,kg,naira", "1,\"late, wet\",2027-01-07,pp,2,180")
  older = "{names}\r\n\r\n,,,,,\r\n{row}"
  expect parse(older).map(paid => paid.collector) == [""]
  expect append(older, []) == older
  expect append(older, [payment])
    == "{names},collector\r\n\r\n,,,,,, \r\n{row}, \r\n7,,2027-01-08,PET,12.50,1875.00,Amina\r\n"
}

const numbered = Payment { ..payment, ticket: 8, serial: 1001 }

test "a file gains the serial's column with the first serial, and other rows leave it blank" {
  (names, plain) =
    ("date,ticket,plastic,kg,naira,collector", "2027-01-08,7,PET,12.50,1875.00,Amina")
  row = "2027-01-08,8,PET,12.50,1875.00,Amina,1001"
  expect append("", [payment, numbered]) == "{names},serial\n{plain},\n{row}\n"

  before = append(append("", [payment]), [payment])
  expect before == "{names}\n{plain}\n{plain}\n"
  after = append(before, [numbered])
  expect after == "{names},serial\n{plain}, \n{plain}, \n{row}\n"
  expect append(after, [payment]) == "{after}{plain},\n"
}

test "a file from before names were recorded gains both columns, with the serial last" {
  (names, row) = ("ticket,date,plastic,kg,naira,note", "1,2027-01-07,pp,2,180,wet")
  expect append("{names}\r\n{row}", [numbered])
    == "{names},collector,serial\r\n{row},, \r\n8,2027-01-08,PET,12.50,1875.00,,Amina,1001\r\n"
}

test "a payment's serial is read as a row's is, but may be repeated" {
  start = "date,ticket,plastic,kg,naira,collector,serial\n"
  row = "2027-01-08,8,PET,12.50,1875.00,Amina"
  expect parse("{start}{row},1001\n{row}, 001001\n") == [numbered, numbered]
  expect parse("{start}{row},{each("0", "1048576", "+1", "x")}\n") fails sheets.BadSheet {
    message: "line 2: the serial has to be blank, or a whole number from 1 to 1048575",
  }
}

test "names are kept when their heading was typed with a space" {
  older = "date,ticket,plastic,kg,naira, collector\n2027-01-07,1,PP,2,180,Ada\n"
  expect parse(append(older, [payment])).map(paid => paid.collector) == ["Ada", "Amina"]
}

test "a damaged row is refused, and not skipped" {
  row = each("2027-01-08,7,PET", "2027-01-08,7,PET,0,1,Ada", "2027-01-08,x,PET,1,1,Ada")
  expect parse("{header}{row}\n") fails sheets.BadSheet { .. }
}

test "any damaged file that's accepted can be added to" (position: u8, byte: u8?) {
  older = "date,ticket,plastic,kg,naira\n2027-01-08,7,PET,12.50,1875.00\n"
  var bytes = each(append("", [payment]), append("", [numbered]), older).into_bytes()
  at = Int(position) % bytes.size
  if byte is some(new) { bytes[at] = new } else { bytes.truncate(at) }
  text = bytes.utf8_lossy()
  earlier = parse(text) catch _ { return }
  added = each(payment, numbered)
  expect parse(append(text, [added])) == earlier + [added]
}

type Padding = bare | before | after

fn padded(name: Str, padding: Padding) -> Text {
  match padding {
    :bare => name
    :before => " {name}"
    :after => "{name}\t"
  }
}

test "however its headings are typed, a file is refused or else keeps what's added" (
  paddings: [Padding; 5],
  extras: List<(u8, Padding)>,
) {
  names: List<Text> = [
    "date", "ticket", "plastic", "kg", "naira", "collector", "serial", "note", "",
  ]
  more = extras.first_items(3).map(((pick, padding)) => padded(names[Int(pick) % 9], padding))
  headings = [0, 1, 2, 3, 4].map(at => padded(names[at], paddings[at])) + more
  text = "{headings.join(",")}\n"
  _ = parse(text) catch _ {
    // The only fault that such a header can have is a repeated name.
    expect Set.of(headings.map(heading => heading.trim())).size < headings.size
    return
  }

  added = each(payment, numbered)
  expect parse(append(text, [added])) == [added]
}
