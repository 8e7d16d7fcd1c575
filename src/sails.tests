expect reading("3412", "3412") == :exact
expect reading(each("412", "34", "41", "3?12", "?12", "??12", "3?2", "34?"), "3412") == :partial
expect reading("3412", "GBR3412") == :partial
expect reading(each("?", "?????"), "3412") == :unread
expect reading(each("3421", "4312", "3512", "3413", "34412", "34122", "312"), "3412") == :slip
expect reading(each("2143", "3521", "99", "?34", "12?", "21", "341222"), "3412") is none

// Short numbers are too much alike for slips.
expect reading(each("13", "21", "122"), "12") is none

expect is_sail_number("GBR12") and not is_sail_number(each("", "1?", "1-2", "é"))
expect is_typed_number("1?") and not is_typed_number(each("", "1=2"))

test "any unbroken piece of a number is a reading of it" (number: u32, from: u8, length: u8) {
  sail = "{number}"
  piece = sail[from % sail.size..].first_bytes(Int(length) + 1)
  expect reading(piece, sail) == if piece == sail { Reading.exact } else { Reading.partial }
}

test "only the number itself is exact" (typed: List<u8>, sail: List<u8>) {
  expect (reading(typed, sail) == :exact) == (typed == sail)
}
