// What the routes have in common.
import json { Json }
import server/owned

// Reads a list's `after` and `limit` from the query string.
pub type Paging = owned.Wanted<100>

// The name of an account, an area or a machine.
pub type Label = Text where 1 <= it.char_count() <= 100

// The reply to a POST.
pub data Added<Id> { id: Id }
pub Added<Id: Json> is Json
