// The ids that the caretaker chooses, such as the code that's stamped on a key.

// Ids appear in paths, so they have only characters that need no escape there.
pub fn is_id(text: Str) -> Bool {
  1 <= text.size <= 40 and text.bytes.all(c => c.is_letter() or c.is_digit() or c is '-' | '_')
}

pub type PatternId = distinct Text where is_id(Str(it)), "must be 1 to 40 of A-Z, a-z, 0-9, - and _"

pub type CylinderId = distinct Text
  where is_id(Str(it)), "must be 1 to 40 of A-Z, a-z, 0-9, - and _"

pub type LockId = distinct Text where is_id(Str(it)), "must be 1 to 40 of A-Z, a-z, 0-9, - and _"
pub type HolderId = distinct Text where is_id(Str(it)), "must be 1 to 40 of A-Z, a-z, 0-9, - and _"
