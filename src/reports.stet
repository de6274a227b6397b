// The district's quarterly counts by cause, which are all that an auditor sees.
import json { Json }
import sql { Row }
import time { Date, Year }
import server/db { Tx }
import server/http
import server/tables
import server/verbs { Verbs }
import ./access { Auditor, Liaison }
import ./causes { Cause }
import ./periods { Period }

pub fn add_routes(edit router: http.Router<Text>) {
  router.read("GET /reports/quarterly", quarterly)
}

// This is the only write to the totals, so erasure has no way to change them.
pub fn count_complaint(liaison: Liaison, edit tx: Tx, day: Date, cause: Cause) {
  tx.execute("""
    insert into {access.totals_to_add_to(liaison)} (quarter, cause, complaints)
    values ({Period.around(day, :quarter).first_day}, {cause}, 1)
    on conflict (quarter, cause) do update set complaints = total.complaints + 1
    """)
}

// A year is the only filter. With a finer one, two reports could be subtracted to find a complaint.
data Filter is http.Query { year: Year? }

data Total is Row { quarter: Date, cause: Cause, complaints: Int }

data QuarterReport is Json { quarter: Text, total: Int, by_cause: Map<Text, Int> }
data Report is Json { quarters: List<QuarterReport> }

fn quarterly(auditor: Auditor, filter: Filter) -> Report {
  // The totals are the only table that it can reach.
  claim never uses tables.Shared.rows except [access.totals]
  claim never uses tables.Shared.whole except [access.totals]

  var rows = access.totals(auditor)
  if filter.year is some(year) { rows = rows.where("extract(year from quarter) = {year}") }
  totals = db.all<Total>("select * from {rows} order by quarter, cause")

  var quarters = List<QuarterReport>()
  for same in totals.chunks_by(total => total.quarter) {
    quarters.push(QuarterReport {
      quarter: Period.around(same[0].quarter, :quarter).label(),
      total: same.sum(total => total.complaints),
      by_cause: Map.of(same, total => (copy total.cause.name, total.complaints)),
    })
  }

  Report { quarters }
}
