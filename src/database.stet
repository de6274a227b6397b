// The database's schema, and the rules that it keeps today.
import server/db
import ./migrations

// At startup the server runs any of these steps that it hasn't run before.
pub type Migrations {}
pub Migrations is db.Schema { steps = migrations.elimination_release }

// Every trigger, check and unique address index that's in force, under Postgres's name for it. The
// step in migrations.stet has its present text. A test compares this list with a real database.
pub table Rule                     | step: Str {
  // ## Households

  // No two in an area have the same address, which means the same address_key.
  household_by_key                 | "count_repunctuated_homes_once"
  household_by_address             | "create_household"

  // A household that's written doesn't have the address of one in an area around or within its own,
  // or of another outside the district if it's outside too.
  address_is_free                  | "address_is_free"

  // A household in an area has more to its address than punctuation.
  counted_home_has_address         | "count_repunctuated_homes_once"

  // ## The required number

  // There's only one, and it's at least 2.
  policy_is_only_row_check         | "create_policy"
  policy_required_households_check | "create_policy"

  // ## Named complaints

  // A complaint's household and area change only with its resident, and to their present ones.
  complaint_keeps_its_origin       | "complaint_changes_hands"

  // A change to its resident or its details keeps the version that's replaced.
  correction_keeps_version         | "complaint_changes_hands"

  // A version, a callback or a reading is never edited.
  version_is_final                 | "version_is_final"
  callback_is_final                | "callback_is_final"
  reading_is_final                 | "reading_is_final"

  // A withdrawn complaint can only change hands, and gets no new callback or reading.
  withdrawn_only_changes_hands     | "withdrawn_only_changes_hands"
  withdrawn_takes_no_follow_up     | "withdrawn_takes_no_follow_up"

  // ## Erasure

  // A complaint goes only with its author, and a reading only with its complaint. A callback or a
  // version goes only with its complaint or the resident that it names. Foreign keys see that none
  // stays longer. All four share the function refuse_if_parent_stays.
  complaint_stays_with_author      | "version_names_its_resident"
  reading_stays_with_complaint     | "version_names_its_resident"
  callback_stays_with_complaint    | "version_names_its_resident"
  version_stays_with_complaint     | "version_names_its_resident"

  // An erased resident's household goes too, unless someone else's records refer to it.
  address_goes_with_last_resident  | "address_goes_with_last_resident"

  // An erasure changes no count.
  erasure_keeps_report             | "erasure_keeps_report"

  // This refuses nothing. It tells the other rules that there's an erasure, and of whose homes.
  note_own_household               | "note_own_households"

  // ## Retained complaints

  // An area that one names has the required number of households.
  named_area_is_populous           | "named_area_is_populous"

  // One is saved with a day or a month only if more than the required number of households
  // complained from its area then, and that number besides its author's.
  kept_time_is_shared              | "kept_time_points_to_no_home"

  // That widens if a household loses its last complaint there and then, or if more are required.
  // withdrawn_is_no_cover says which updates the first of these looks at.
  kept_time_keeps_its_cover        | "kept_time_keeps_its_cover"
  higher_number_widens_times       | "higher_number_widens_times"

  // One can only widen, and is never deleted.
  retained_only_widens             | "retained_only_widens"
  retained_stays                   | "retained_stays"

  // One holds only an id, an area, a cause, and the first day of a day, a month or a quarter.
  retained_has_nothing_more        | "retained_has_nothing_more"
  retained_grain_check             | "create_retained"
  retained_check                   | "create_retained"

  // ## Counts

  // Each total equals its named complaints that aren't withdrawn, plus its retained ones.
  total_adds_up                    | "total_adds_up_without_trace"
  total_adds_up_at_truncate        | "total_adds_up_without_trace"

  // A total is above zero, and is of a listed cause.
  total_counts_something           | "total_counts_something"
  cause_is_listed                  | "cause_is_listed"

  // A count of withdrawals is of a whole quarter, is above zero, and never falls or goes.
  withdrawn_total_quarter_check    | "create_withdrawals"
  withdrawn_total_complaints_check | "create_withdrawals"
  withdrawn_total_never_falls      | "withdrawn_total_never_falls"
  withdrawn_total_stays            | "withdrawn_total_stays"

  // A whole quarter closes, with its present counts, and those never change or go.
  closing_quarter_check            | "create_closing"
  closing_has_the_totals           | "closing_has_the_totals"
  closing_is_final                 | "closing_is_final"
  closing_stays                    | "closing_stays"
}
