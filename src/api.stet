// What the routes have in common.
import json { Json }
import server/http
import server/owned

// Reads a list's `after` and `limit` from the query string.
pub type Paging = owned.Wanted<100>

// The name of an account, an area or a machine.
pub type Label = Text where 1 <= it.char_count() <= 100

// The reply to a POST.
pub data Added<Id> { id: Id }
pub Added<Id: Json> is Json

// For a route that may widen years of complaints, which takes seconds in a large district.
pub const may_widen = http.Options { time_limit: 2m, cpu: 1s }
