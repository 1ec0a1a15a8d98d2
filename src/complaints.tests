import ./samples { complaint }

// How an address is printed if an early release saved it from a caller at 555-0101.
fn printed_after_upgrade(written: Str) -> Text {
  Complaint { complainant, heard_at, position, address, kind, .. } =
    complaint(0s, 0, written, caller: 101)
  upgraded = Complaint.upgrade(ComplaintV1 { complainant, heard_at, position, address, kind })
  expect upgraded == Complaint { complainant, heard_at, position, address: upgraded.address, kind }
  expect upgraded.address.key == address.key
  upgraded.address.text()
}

test "the caller's own number isn't printed if an early release saved it, however it's grouped" {
  digits = each("５５５０１０１", "٥٥٥٠١٠١", "555０101").char_list().map(c => "{c}")
  (cut, between) = (each(0..=7), each(" ", "-", ", ", "ー", "ｰ"))
  written = "12 Oak St, call {digits[..cut].join("")}{between}{digits[cut..].join("")}"
  expect printed_after_upgrade(written)
    == "12 Oak St, call {"#".repeat(cut)}{between}{"#".repeat(7 - cut)}"
}

expect printed_after_upgrade("12 Oak St ２１２-５５５-０１０１ x2") == "12 Oak St ###-###-#### x2"

test "any other house number that it saved is printed in full" {
  written =
    each("104-20 68 Dr", "１０４-２０ ６８ Dr", "1201-1215 Peña St", "５５５０ １０２ Oak St")
  expect printed_after_upgrade(written) == written
}

test "a limit: the caller's own number is printed if it was saved with a letter in it" {
  expect printed_after_upgrade("1 Elm ５５５ x ０１０１") == "1 Elm ５５５ x ０１０１"
}
