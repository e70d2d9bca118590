fn initials(size: Int, is_long: Bool) -> Text {
  places[..size].map(place => field_at(place, is_long).title[..1].upper_ascii()).join("")
}

expect initials(9, is_long: false) == "DDDPWWWCC"
expect initials(13, is_long: true) == "DDDPWWWSSSSCC"
