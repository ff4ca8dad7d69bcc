stet 55 sha384:26ddffcae810c9e652173bd82c143449b901fbec22662ef3d37be99e9c436ea6b13803723d2f2c6d0cbd96cded67af8a

// All that this program may access. If its code needs more, stet check says what to add.
limits src/main.stet
  may listen on ($HOST or 127.0.0.1):($PORT or 8080)
  may connect to $DATABASE_URL

  // One file says which rows a statement can reach, and one changes a volume's group.
  only src/access may use server/tables
  only src/storage may use server/db_group, db.unchecked
  only src/admins may use members.allowed_by_app, members.confirm_password
  only src/endings may use db.beside_the_request, db.skip_caller_check
  only src/decay may use src/access.volume_for_job, src/access.decay_times
