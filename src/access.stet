// Who is calling, and which tables they may reach. A statement takes each table from one of these
// functions, and each of those asks for a caller in the right role.

import json { Json }
import keys
import sql { Row }
import server/auth
import server/http { SignedIn, Staff }
import server/tables
import server/verbs

// ## Callers

// In order of rank, since the library knows a role by its number. Each may do what those before it
// may.
pub type Role = auditor | liaison | admin
pub Role is Json
pub Role is Row

pub type Auditor = SignedIn<Text>
pub type Liaison = Staff<Text>

pub check Admin { pub readonly as_liaison: Liaison }

pub Admin is verbs.Caller<Text> {
  checks = ["admin"]
  role = Int(Role.admin)

  fn admit(take by: Liaison, _given: (), edit _tx: verbs.NoDatabase) -> Admin {
    Admin { as_liaison: by }
  }
}

data TokenOwner is Row { id: Int, role: Role }

// The first admin's token is a setting. Every other is stored, as its hash.
pub fn sign_in(request: http.SignInRequest, admin_token: keys.Key) -> auth.SignIn<Text> {
  proof = auth.verify_key("ADMIN_TOKEN", request.bearer(), admin_token) catch e {
    return auth.key_unavailable(e)
  }

  if proof is not none {
    return auth.by_proof_lookup(proof, _ => :found("admin", Int(Role.admin)))
  }

  auth.by_hash(request.bearer(), hash => {
    owner = Accounts.whole().find_by_token<TokenOwner>("token_hash", hash) else return :unknown
    :found("{owner.id}", Int(owner.role))
  })
}

// ## Tables

// Every row of a table.
pub type Table<T> = sql.Writable<T, sql.Everyone>

pub type Accounts {}
Accounts is tables.Shared { name = "account" }
pub fn accounts(_: Admin) -> Table<Accounts> { Accounts.rows() }

pub type Areas {}
Areas is tables.Shared { name = "area" }
pub fn areas(_: Liaison) -> Table<Areas> { Areas.rows() }

pub type Nesting {}
Nesting is tables.Shared { name = "nesting" }
pub fn nesting(_: Liaison) -> Table<Nesting> { Nesting.rows() }

pub type Households {}
Households is tables.Shared { name = "household" }
pub fn households(_: Liaison) -> Table<Households> { Households.rows() }

pub type Residents {}
Residents is tables.Shared { name = "resident" }
pub fn residents(_: Liaison) -> Table<Residents> { Residents.rows() }

pub type Equipment {}
Equipment is tables.Shared { name = "equipment" }
pub fn equipment(_: Liaison) -> Table<Equipment> { Equipment.rows() }

pub type Complaints {}
Complaints is tables.Shared { name = "complaint" }
pub fn complaints(_: Liaison) -> Table<Complaints> { Complaints.rows() }

pub fn counted_complaints(_: Liaison) -> sql.Rows<Complaints> {
  Complaints.rows().where("withdrawn_reason is null").read_only()
}

pub type Versions {}
Versions is tables.Shared { name = "complaint_version" }
pub fn versions(_: Liaison) -> Table<Versions> { Versions.rows() }

pub type Callbacks {}
Callbacks is tables.Shared { name = "callback" }
pub fn callbacks(_: Liaison) -> Table<Callbacks> { Callbacks.rows() }

pub type Readings {}
Readings is tables.Shared { name = "reading" }
pub fn readings(_: Liaison) -> Table<Readings> { Readings.rows() }

pub type Totals {}
Totals is tables.Shared { name = "total" }
pub fn totals_to_change(_: Liaison) -> Table<Totals> { Totals.rows() }
pub fn totals(_: Auditor) -> sql.Rows<Totals> { Totals.rows().read_only() }

pub type WithdrawnTotals {}
WithdrawnTotals is tables.Shared { name = "withdrawn_total" }
pub fn withdrawn_to_add_to(_: Liaison) -> Table<WithdrawnTotals> { WithdrawnTotals.rows() }
pub fn withdrawn(_: Auditor) -> sql.Rows<WithdrawnTotals> { WithdrawnTotals.rows().read_only() }

pub type Closings {}
Closings is tables.Shared { name = "closing" }
pub fn closings_to_add_to(_: Admin) -> Table<Closings> { Closings.rows() }
pub fn closings(_: Auditor) -> sql.Rows<Closings> { Closings.rows().read_only() }

pub type Policy {}
Policy is tables.Shared { name = "policy" }
pub fn policy_to_change(_: Admin) -> Table<Policy> { Policy.rows() }
pub fn policy(_: Liaison) -> sql.Rows<Policy> { Policy.rows().read_only() }

pub type RetainedComplaints {}
RetainedComplaints is tables.Shared { name = "retained" }
pub fn retained(_: Liaison) -> Table<RetainedComplaints> { RetainedComplaints.rows() }
