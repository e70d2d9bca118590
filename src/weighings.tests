fn parse_rows(rows: Str) -> List<Weighing> {
  parse("date,ticket,collector,plastic,kg,naira_per_kg\n{rows}")
}

fn problem(rows: Str) -> Text? {
  _ = parse_rows(rows) catch e { return e.message }
  none
}

test "a row gives a voucher and its value" {
  voucher = Voucher { day: 2564, plastic: :pet, weight: 1250 }
  expect parse_rows("2027-01-08, 7, Amina, Pet, 12.5, 150\r\n,,,,,\r\n")
    == [Weighing { ticket: 7, collector: "Amina", voucher, value: 1875 }]
}

test "columns may be in any order, among others" {
  list = parse("kg,note,plastic,naira_per_kg,collector,ticket,date\n2,wet,PP,90,Ada,1,2027-01-08")
  expect "{list[0].voucher}" == "2.00 kg PP on 2027-01-08"
}

test "headings may have spaces around them, as cells may" {
  list = parse("date, ticket, collector, plastic, kg, naira_per_kg\n2027-01-08, 1, Ada, PP, 2, 90")
  expect "{list[0].voucher}" == "2.00 kg PP on 2027-01-08"
}

test "a value is rounded to the nearest kobo, and half a kobo goes to the collector" {
  expect parse_rows("2027-01-08,1,Ada,PP,0.01,100.49")[0].value == 1.00
  expect parse_rows("2027-01-08,1,Ada,PP,0.01,100.50")[0].value == 1.01
}

test "every voucher can be listed" (voucher: Voucher) {
  list = parse_rows("{voucher.date()},1,Ada,{voucher.plastic.label()},{voucher.kg()},1")
  expect list[0].voucher == voucher
}

test "a weighing that no code can hold is refused" {
  expect problem("{each("2019-12-31", "2109-09-19")},1,Ada,PP,1,1")
    == "line 2: the date has to be from 2020-01-01 to 2109-09-18"
  expect problem("2027-01-08,1,Ada,PP,{each("0", "-1", "327.68")},1")
    == "line 2: the weight has to be from 0.01 to 327.67 kg"
  expect problem("2027-01-08,1,Ada,glass,1,1")
    == "line 2: the plastic has to be PET, HDPE, PVC, LDPE, PP, PS or OTHER"
  expect problem("2109-09-18,1,Ada,PP,327.67,1") is none
}

test "a bad number is refused" {
  expect problem("2027-01-08,1,Ada,PP,1.005,1")
    == "kg: must be a number with at most 2 decimal places, on line 2"
  expect problem("2027-01-08,1,Ada,PP,1,-1") == "naira_per_kg: can't be negative, on line 2"
  expect problem("2027-01-08,1,Ada,PP,300,90000000000000000") == "line 2: the price is too large"
}

test "a ticket may be used once a day" {
  expect problem("2027-01-08,1,Ada,PP,1,1\n2027-01-09,1,Ada,PP,1,1") is none
  expect problem("2027-01-08,1,Ada,PP,1,1\n2027-01-08,1,Obi,PS,2,1")
    == "line 3: ticket 1 is listed twice on 2027-01-08"
}

expect parse("date,ticket\n") fails BadSheet { message: "there's no column named collector" }

// One row on each day from 1 January, with these cells as their serials.
fn serials_of(cells: [Text]) -> List<Serial?> {
  var text = "date,ticket,collector,plastic,kg,naira_per_kg, serial\n"
  for at, cell in cells { text.add("2027-01-0{at + 1},1,Ada,PP,1,1,{cell}\n") }
  parse(text).map(row => row.serial)
}

expect serials_of(["1", "", " 1048575 ", " "]) == [1, none, 1048575, none]

test "a serial is a decimal number, which may have leading zeros" (serial: Serial) {
  expect serials_of(["{"0".repeat(each(0, 1, 30))}{serial}"]) == [serial]
}

test "any other serial is refused" {
  cell = each("0", "000", "1048576", "-1", "+1", "1.0", "1e3", "1 0", "1_0", "A1", "9".repeat(30))
  expect serials_of([cell]) fails BadSheet {
    message: "line 2: the serial has to be blank, or a whole number from 1 to 1048575",
  }
}

test "a serial may be listed once, even over several days" {
  expect serials_of(["1001", "7", each("1001", "01001")]) fails BadSheet {
    message: "line 4: serial 1001 is listed twice",
  }
}
