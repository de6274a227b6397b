// What a complaint is counted under. It's a fixed list, so a cause can't carry anyone's words.
// The database has the same list, in cause_is_listed, so a new cause needs a migration.
import json { Json }
import sql { Row }

pub type Cause =
  | alarms
  | blasting
  | conveyors
  | crushing
  | digging
  | drilling
  | haulage
  | other
  | rail
  | unknown

pub Cause is Json, Row
