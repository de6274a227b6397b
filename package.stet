stet 55 sha384:26ddffcae810c9e652173bd82c143449b901fbec22662ef3d37be99e9c436ea6b13803723d2f2c6d0cbd96cded67af8a

// All that this program may access. If its code needs more, stet check says what to add.
limits src/main.stet
  may listen on ($HOST or 127.0.0.1):($PORT or 8080)
  may connect to $DATABASE_URL

  // One file says which rows a statement can reach. Plain SQL can reach any (stet doc POSTGRES).
  only src/access may use server/tables
  nobody may use db.unchecked

  // An auditor reaches only the reports, and erasure can't change those.
  only src/reports may use http.SignedIn.admit, src/access.totals_to_change
  only src/reports may use src/access.withdrawn_to_add_to, src/access.closings_to_add_to
  only src/complaints may use src/reports.count_complaint
  only src/corrections may use src/reports.count_correction, src/reports.count_withdrawal

  // Erasure can't read a callback, a reading or a version, so it can't keep anything of one.
  only src/corrections may use src/access.versions
  only src/follow_ups may use src/access.callbacks, src/access.readings
  only src/erasure, src/retained may use src/access.retained
