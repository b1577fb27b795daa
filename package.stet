stet 55 sha384:26ddffcae810c9e652173bd82c143449b901fbec22662ef3d37be99e9c436ea6b13803723d2f2c6d0cbd96cded67af8a

// All that this program may access. If its code needs more, stet check says what to add.
limits src/main.stet
  may listen on ($HOST or 127.0.0.1):($PORT or 8080)
  may connect to $DATABASE_URL

  // One file says which rows a statement can reach. Plain SQL can reach any.
  only src/access may use server/tables
  only src/pieces may use src/access.pieces_to_change, src/access.spares_to_change, src/access.items_to_ship
  only src/bookings may use src/access.deliveries_to_change
  only src/pieces, src/planner, src/room, src/stock may use src/access.all_registries, src/access.all_items, src/access.all_pieces

  // The library's callers don't notice a token that's replaced while its request arrives.
  nobody may use http.SignedIn.admit, http.Staff.admit, http.MaybeStaff.admit
  nobody may use db.unchecked
