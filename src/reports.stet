// The district's quarterly counts by cause, which are all that an auditor sees.
import error
import json { Json }
import sql { Row }
import time { Date, Year }
import server/db { Tx }
import server/http
import server/tables
import server/verbs { Verbs }
import ./access { Admin, Auditor, Liaison }
import ./causes { Cause }
import ./local_time
import ./periods { Period }

pub fn add_routes(edit router: http.Router<Text>) {
  router.read("GET /reports/quarterly", quarterly)
  router.change("POST /quarters/:label/close", close)
}

// ## Counting

// These are the only writes to the totals, and package.stet keeps erasure from calling them.

fn quarter_of(day: Date) -> Date { Period.around(day, :quarter).first_day }

pub fn count_complaint(liaison: Liaison, edit tx: Tx, day: Date, cause: Cause) {
  tx.execute("""
    insert into {access.totals_to_change(liaison)} (quarter, cause, complaints)
    values ({quarter_of(day)}, {cause}, 1)
    on conflict (quarter, cause) do update set complaints = total.complaints + 1
    """)
}

// A total of zero is deleted, since it would say what a complaint used to be.
fn uncount_complaint(liaison: Liaison, edit tx: Tx, day: Date, cause: Cause) {
  total = access.totals_to_change(liaison).where("quarter = {quarter_of(day)} and cause = {cause}")
  tx.execute("delete from {total} where complaints = 1")
  tx.execute("update {total} set complaints = complaints - 1 where complaints > 1")
}

pub fn count_correction(liaison: Liaison, edit tx: Tx, former: (Date, Cause), new: (Date, Cause)) {
  former_key = (quarter_of(former.0), former.1.name)
  new_key = (quarter_of(new.0), new.1.name)

  // The totals are changed in one order, so that opposite corrections can't deadlock.
  if new_key < former_key { count_complaint(liaison, edit tx, new.0, new.1) }
  if new_key != former_key { uncount_complaint(liaison, edit tx, former.0, former.1) }
  if new_key > former_key { count_complaint(liaison, edit tx, new.0, new.1) }
}

pub fn count_withdrawal(liaison: Liaison, edit tx: Tx, day: Date, cause: Cause) {
  uncount_complaint(liaison, edit tx, day, cause)
  tx.execute("""
    insert into {access.withdrawn_to_add_to(liaison)} (quarter, complaints)
    values ({quarter_of(day)}, 1)
    on conflict (quarter) do update set complaints = withdrawn_total.complaints + 1
    """)
}

// ## Closing

// The totals go on following the complaints. This keeps a copy of them, which is what's reported.
fn close(admin: Admin, edit tx: Tx, label: Str) {
  quarter = error.found(periods.parse_quarter(label))
  if not quarter.ends_before(local_time.latest_day()) {
    fail error.conflict("That quarter isn't over.", code: "quarter_not_over")
  }

  totals = access.totals_to_change(admin.as_liaison).read_only()
  _ = tx.execute_one<Date>("""
    insert into {access.closings_to_add_to(admin)} (quarter, by_cause)
    values ({quarter.first_day}, (
      select coalesce(json_object_agg(cause, complaints order by cause), '\{}')
      from {totals} where total.quarter = {quarter.first_day}))
    on conflict do nothing returning quarter
    """)
    else fail error.conflict("That quarter is already closed.", code: "already_closed")
}

// ## The report

// A year is the only filter. With a finer one, two reports could be subtracted to find a complaint.
data Filter is http.Query { year: Year? }

// Complaints by the name of their cause.
type Counts = Map<Text, Int>

data Stored is Row {
  quarter: Date,
  counted: json.AsText<Counts>,
  at_closing: json.AsText<Counts>?,
  withdrawn: Int,
}

data QuarterReport is Json {
  quarter: Text,
  closed: Bool,
  total: Int,
  by_cause: Counts,
  adjustments: Counts,
  withdrawn: Int,
}

data Report is Json { quarters: List<QuarterReport> }

fn quarterly(auditor: Auditor, filter: Filter) -> Report {
  // It can reach only the tables of counts.
  claim never uses tables.Shared.rows except [access.totals, access.closings, access.withdrawn]
  claim never uses tables.Shared.whole except [access.totals, access.closings, access.withdrawn]

  var rows: sql.Rows<Stored> = """
    select quarter, coalesce(counted.by_cause, '\{}') as counted, closing.by_cause as at_closing,
      coalesce(withdrawn_total.complaints, 0) as withdrawn
    from (select quarter, json_object_agg(cause, complaints order by cause) as by_cause
      from {access.totals(auditor)} group by quarter) counted
    full join {access.closings(auditor)} using (quarter)
    full join {access.withdrawn(auditor)} using (quarter)
    """

  if filter.year is some(year) { rows = rows.where("extract(year from quarter) = {year}") }
  Report { quarters: db.all<Stored>("select * from {rows} order by quarter").map(report_on) }
}

fn report_on(stored: Stored) -> QuarterReport {
  // A closed quarter's counts don't depend on anything that came later.
  claim result.closed == (stored.at_closing is not none)
  claim result.total == result.by_cause.values().sum()
  claim match stored.at_closing {
    some(at_closing) => result.by_cause == at_closing.value
    none => result.by_cause == stored.counted.value and result.adjustments.is_empty()
  }

  // The harm: a complaint that an auditor is told of twice, or not at all.
  claim every cause in Cause.all {
    count_of(result.by_cause, cause) + count_of(result.adjustments, cause)
      == count_of(stored.counted.value, cause)
  }

  claim every _, change in result.adjustments { change != 0 }

  counted = stored.counted.value
  reported = stored.at_closing?.value else counted
  var adjustments = Counts()
  for cause in Cause.all {
    change = (counted.get(cause.name) else 0) - (reported.get(cause.name) else 0)
    if change != 0 { adjustments[cause.name] = change }
  }

  QuarterReport {
    quarter: Period.around(stored.quarter, :quarter).label(),
    closed: stored.at_closing is not none,
    total: reported.values().sum(),
    by_cause: reported,
    adjustments,
    withdrawn: stored.withdrawn,
  }
}

spec fn count_of(counts: Counts, cause: Cause) -> Int { counts.get(cause.name) else 0 }
