// The district's quarterly counts by cause, which are all that an auditor sees.
import json { Json }
import sql { Row }
import time { Date, Year }
import server/db { Tx }
import server/http
import server/tables
import server/verbs { Verbs }
import ./access { Auditor, Liaison }
import ./causes { Cause }
import ./periods { Period }

pub fn add_routes(edit router: http.Router<Text>) {
  router.read("GET /reports/quarterly", quarterly)
}

// ## Counting

// These are the only writes to the totals, and package.stet keeps erasure from calling them.

fn quarter_of(day: Date) -> Date { Period.around(day, :quarter).first_day }

pub fn count_complaint(liaison: Liaison, edit tx: Tx, day: Date, cause: Cause) {
  tx.execute("""
    insert into {access.totals_to_change(liaison)} (quarter, cause, complaints)
    values ({quarter_of(day)}, {cause}, 1)
    on conflict (quarter, cause) do update set complaints = total.complaints + 1
    """)
}

// A total of zero is deleted, since it would say what a complaint used to be.
fn uncount_complaint(liaison: Liaison, edit tx: Tx, day: Date, cause: Cause) {
  total = access.totals_to_change(liaison).where("quarter = {quarter_of(day)} and cause = {cause}")
  tx.execute("delete from {total} where complaints = 1")
  tx.execute("update {total} set complaints = complaints - 1 where complaints > 1")
}

pub fn count_correction(liaison: Liaison, edit tx: Tx, former: (Date, Cause), new: (Date, Cause)) {
  former_key = (quarter_of(former.0), former.1.name)
  new_key = (quarter_of(new.0), new.1.name)

  // The totals are changed in one order, so that opposite corrections can't deadlock.
  if new_key < former_key { count_complaint(liaison, edit tx, new.0, new.1) }
  if new_key != former_key { uncount_complaint(liaison, edit tx, former.0, former.1) }
  if new_key > former_key { count_complaint(liaison, edit tx, new.0, new.1) }
}

pub fn count_withdrawal(liaison: Liaison, edit tx: Tx, day: Date, cause: Cause) {
  uncount_complaint(liaison, edit tx, day, cause)
  tx.execute("""
    insert into {access.withdrawn_to_add_to(liaison)} (quarter, complaints)
    values ({quarter_of(day)}, 1)
    on conflict (quarter) do update set complaints = withdrawn_total.complaints + 1
    """)
}

// ## The report

// A year is the only filter. With a finer one, two reports could be subtracted to find a complaint.
data Filter is http.Query { year: Year? }

// Complaints by the name of their cause.
type Counts = Map<Text, Int>

data Stored is Row { quarter: Date, counted: json.AsText<Counts>, withdrawn: Int }

data QuarterReport is Json { quarter: Text, total: Int, by_cause: Counts, withdrawn: Int }
data Report is Json { quarters: List<QuarterReport> }

fn quarterly(auditor: Auditor, filter: Filter) -> Report {
  // The totals are the only tables that it can reach.
  claim never uses tables.Shared.rows except [access.totals, access.withdrawn]
  claim never uses tables.Shared.whole except [access.totals, access.withdrawn]

  var rows: sql.Rows<Stored> = """
    select quarter, coalesce(counted.by_cause, '\{}') as counted,
      coalesce(withdrawn_total.complaints, 0) as withdrawn
    from (select quarter, json_object_agg(cause, complaints order by cause) as by_cause
      from {access.totals(auditor)} group by quarter) counted
    full join {access.withdrawn(auditor)} using (quarter)
    """

  if filter.year is some(year) { rows = rows.where("extract(year from quarter) = {year}") }
  Report { quarters: db.all<Stored>("select * from {rows} order by quarter").map(report_on) }
}

fn report_on(stored: Stored) -> QuarterReport {
  QuarterReport {
    quarter: Period.around(stored.quarter, :quarter).label(),
    total: stored.counted.value.values().sum(),
    by_cause: stored.counted.value,
    withdrawn: stored.withdrawn,
  }
}
