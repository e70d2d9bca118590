// 12.50 kg of PET on 8 January 2027.
const sample = Fields { day: 2564, resin: 1, weight: 1250 }

test "it makes the codes that the format describes" {
  expect Legacy.make(sample) == "2G4-1-172-11"
  expect Legacy.make(Fields { day: 0, resin: 1, weight: 1 }) == "000-1-001-52"
  expect Legacy.make(Fields { day: 32767, resin: 7, weight: 32767 }) == "ZZZ-7-ZZZ-02"
}

test "it makes no code for a field that's out of range" {
  fields = each(
    Fields { ..sample, day: -1 },
    Fields { ..sample, day: 32768 },
    Fields { ..sample, resin: 0 },
    Fields { ..sample, resin: 8 },
    Fields { ..sample, weight: 0 },
    Fields { ..sample, weight: 32768 },
  )
  expect Legacy.make(fields) is none
}

test "it decodes every spelling of a code" {
  text = each("2G4-1-172-11", "2g4117211", " 2G4 I l72-11 ")
  expect Legacy.decode(text) == sample
}

test "it refuses a wrong length, character or check" {
  text = each("", "2G4-1-172-1", "2G4-1-172-110", "2G4-1-172-11\0", "2U4-1-172-11", "2G4-1-172-00")
  expect Legacy.decode(text) is none
}

test "it refuses a field that's out of range, even with the right check" {
  expect Legacy.decode(each("2G4-0-172-54", "2G4-8-172-98", "2G4-1-000-75")) is none
}
