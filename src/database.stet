// The database's schema. At startup the server runs any of its steps that it hasn't run before.
import server/db
import ./migrations

pub type Migrations {}
pub Migrations is db.Schema { steps = migrations.elimination_release }
