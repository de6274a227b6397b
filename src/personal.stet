// What people tell the liaison. Each of these can only go to a reply or to its own columns, so no
// log, error or other table can keep a copy that erasure would miss.
import format { Confidential }
import sql { Row }

pub type Address { text: Text } where 1 <= text.char_count() <= 300
pub Address is Confidential, Row
