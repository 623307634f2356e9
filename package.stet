stet 55 sha384:26ddffcae810c9e652173bd82c143449b901fbec22662ef3d37be99e9c436ea6b13803723d2f2c6d0cbd96cded67af8a

// All that this program may access.
limits src/main.stet
  may listen on ($HOST or 127.0.0.1):($PORT or 8080)
  may connect to $DATABASE_URL

  // One file says which rows a statement can reach. Plain SQL can reach any.
  only src/access may use server/tables
  only src/shares may use src/access.all_shifts, src/access.all_attendance, src/access.all_shares
  only src/shares may use src/access.all_agreements, src/access.all_agreement_lines
  only src/shares may use src/access.all_outings, src/access.all_live_portions
  only src/revisions may use src/access.shifts_to_revise, src/access.attendance_to_revise
  nobody may use db.unchecked

  // Every other input is read by the library.
  only src/inputs may use http.Request.any_sent
