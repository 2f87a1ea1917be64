stet 55 sha384:26ddffcae810c9e652173bd82c143449b901fbec22662ef3d37be99e9c436ea6b13803723d2f2c6d0cbd96cded67af8a

// All that this program may access. If its code needs more, stet check says what to add.
limits src/main.stet
  may listen on ($HOST or 127.0.0.1):($PORT or 8080)
  may connect to $DATABASE_URL

  // One file says which rows a statement can reach. Plain SQL can reach any (stet doc POSTGRES).
  only src/access may use server/tables
  only src/moving, src/corrections may use src/access.parts_for
  only src/corrections may use src/access.corrections_for
  only src/loans may use src/access.loans_for
  nobody may use db.unchecked

  // The library's own callers don't notice a token that's revoked while a request is on its way.
  nobody may use http.SignedIn.admit, http.Staff.admit, http.MaybeStaff.admit
  nobody may use http.IfSignedIn.admit, verbs.HasRole.admit

  // A swap is judged and saved in one serializable transaction, so nothing can move in between.
  nobody may use db.all_read_committed, db.read_committed
