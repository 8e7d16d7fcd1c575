// Sail numbers, and the ways in which a volunteer in a hurry may have typed one.

// How a typed number can be read as a sail number, from the surest way to the least sure.
pub type Reading =
  | vouched  // As `ruled`, and the race officer also answers for how she got there.
  | ruled    // The race officer has said whose it is.
  | exact
  | partial  // 412 or 3?12 for 3412
  | slip     // One wrong, extra or dropped character, or two swapped ones
  | unread   // Only question marks: a boat went by, but nobody could read her number.

pub fn Reading.is_surer_than(self, other: Reading) -> Bool { Int(self) < Int(other) }

pub fn Reading.is_ruling(self) -> Bool { self is :vouched | :ruled }

// A guess says so little about the boat that only her timing speaks for it.
pub fn Reading.is_guess(self) -> Bool { self is :unread | :slip }

pub fn is_sail_number(text: Str) -> Bool {
  not text.is_empty() and text.bytes.all(byte => byte.is_digit() or byte.is_letter())
}

pub fn is_typed_number(text: Str) -> Bool { is_sail_number(text.replace("?", "0")) }

// Returns none if `typed` can't stand for `sail`. Both have to be in upper case.
pub fn reading(typed: [u8], sail: [u8]) -> Reading? {
  if typed == sail { return :exact }
  if typed.all(byte => byte == '?') { return :unread }
  if is_part_of(typed, sail) { return :partial }
  if is_slip(typed, sail) { :slip } else { none }
}

// Whether the pieces between the question marks appear in order, with at least one character of the
// sail for each question mark. Either end of the number may have been left off.
fn is_part_of(typed: [u8], sail: [u8]) -> Bool {
  var next = 0
  for piece in typed.split('?') {
    if next > sail.size { return false }
    offset = sail[next..].find_bytes(piece) else return false
    next += offset + piece.size + 1
  }

  true
}

// With fewer than three characters, nearly every number would be a slip for every other.
fn is_slip(typed: [u8], sail: [u8]) -> Bool {
  if typed.size < 3 or sail.size < 3 { return false }
  var same = 0
  while same < min(typed.size, sail.size) and typed[same] == sail[same] { same += 1 }
  got = typed[same..]
  wanted = sail[same..]
  if got.size == wanted.size + 1 { return got[1..] == wanted }
  if got.size + 1 == wanted.size { return got == wanted[1..] }
  if got.size != wanted.size or got.is_empty() { return false }
  got[1..] == wanted[1..]
    or (got[0] == wanted[1] and got[1] == wanted[0] and got[2..] == wanted[2..])
}
