// Puts a complaint right after it's been logged.
import json { Json }
import uuid { Uuid }
import server/db { Tx }
import server/http
import server/verbs { Verbs }
import ./access { Liaison }
import ./complaints
import ./personal { Reason }
import ./reports
import ./retained

pub fn add_routes(edit router: http.Router<Text>) {
  router.change("POST /complaints/:id/withdrawal", withdraw)
}

data Withdrawal is Json { reason: Reason }

fn withdraw(liaison: Liaison, edit tx: Tx, id: Uuid, withdrawal: Withdrawal) {
  former = complaints.find_counted(liaison, edit tx, id)
  tx.must_change("""
    update {access.complaints(liaison)} set withdrawn_reason = {withdrawal.reason} where id = {id}
    """)

  reports.count_withdrawal(liaison, edit tx, former.day, former.cause)
  retained.widen_uncovered_times(liaison, edit tx, former)
}
