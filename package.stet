stet 55 sha384:26ddffcae810c9e652173bd82c143449b901fbec22662ef3d37be99e9c436ea6b13803723d2f2c6d0cbd96cded67af8a

// All that this program may access. If its code needs more, stet check says what to add.
limits src/main.stet
  may listen on ($HOST or 127.0.0.1):($PORT or 8080)
  may read $BACKUP_SENT
  // `including` lets an operator link a subfolder to another disk, which they name in MORE_DATA.
  may edit ($DATA or data) including $MORE_DATA
  // It doesn't run the State's rules, so it could leave a table with no owner.
  nobody may use server/members.delete_account
  // These would make an account without asking for the join code.
  nobody may use server/members.add_account, server/members.sign_up, server/members.sign_up_and_log_in
  only src/routes/accounts may use server/members.sign_up_by_name
  only src/access may use settings.Secret.expose
  // Other routes use state.write_table, which checks a repeated request's access too.
  only src/state, src/routes/accounts, src/routes/tables may use server/saved_state.Database.write
