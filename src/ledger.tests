const sack = Voucher { day: 2564, plastic: :pet, weight: 1250 }
const payment = Payment { ticket: 7, voucher: sack, value: 1875 }
const header = "date,ticket,plastic,kg,naira\n"

expect append("", [payment]) == "{header}2027-01-08,7,PET,12.50,1875.00\n"

test "payments read back as they were added" (first: List<Payment>, second: List<Payment>) {
  expect parse(append(append("", first), second)) == first + second
}

test "a file that was edited in a spreadsheet keeps its form" {
  edited = "\u{feff}ticket,note,date,plastic,kg,naira\r\n1,\"late, wet\",2027-01-07,pp,2,180"
  expect append(edited, [payment]) == "{edited}\r\n7,,2027-01-08,PET,12.50,1875.00\r\n"
}

test "a damaged row is refused, and not skipped" {
  row = each("2027-01-08,7,PET", "2027-01-08,7,PET,0,1", "2027-01-08,x,PET,1,1")
  expect parse("{header}{row}\n") fails sheets.BadSheet { .. }
}

test "any damaged file that's accepted can be added to" (position: u8, byte: u8?) {
  var bytes = append("", [payment]).into_bytes()
  at = Int(position) % bytes.size
  if byte is some(new) { bytes[at] = new } else { bytes.truncate(at) }
  text = bytes.utf8_lossy()
  earlier = parse(text) catch _ { return }
  expect parse(append(text, [payment])) == earlier + [payment]
}
