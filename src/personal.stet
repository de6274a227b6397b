// What people tell the liaison. Each of these can only go to a reply or to its own columns, so no
// log, error or other table can keep a copy that erasure would miss.
import format { Confidential }
import sql { Row }
import unicode

pub type Address { text: Text } where 1 <= text.char_count() <= 300
pub Address is Confidential, Row

// This isn't part of the type, since the blank addresses that were once accepted are still read.
// Unicode calls U+02BB and U+02BC letters, but in an address they're apostrophes.
pub fn Address.is_blank(self) -> Bool {
  not @text.chars.any(c => {
    (unicode.is_letter(c) or unicode.is_digit(c))
      and not unicode.is_default_ignorable(c)
      and c is not '\u{2bb}' | '\u{2bc}'
  })
}

pub type Name { text: Text } where 1 <= text.char_count() <= 200
pub Name is Confidential, Row

// How to reach someone, such as a phone number or an e-mail address.
pub type Contact { text: Text } where 1 <= text.char_count() <= 300
pub Contact is Confidential, Row

pub type Notes { text: Text } where text.char_count() <= 10_000
pub Notes is Confidential

pub Notes is Row {
  kept_in = [
    "resident.notes", "complaint.notes", "complaint_version.notes", "callback.notes",
    "reading.notes",
  ]
}

// Why a complaint was corrected or withdrawn.
pub type Reason { text: Text }
  where text.char_count() <= 1_000 and shows_something(text),
    "must have 1 to 1,000 characters, and not be blank"

pub Reason is Confidential

pub Reason is Row {
  kept_in = ["complaint.withdrawn_reason", "complaint_version.reason"]
}

fn shows_something(text: Str) -> Bool {
  text.chars.any(c => not c.is_space() and not unicode.is_default_ignorable(c))
}
