// Scenes run the real main on a simulated network, disk and clock.
import error
import server/rules
import server/saved_state
import server/scenarios
import ./people { invited }  // so that stet eval has it
import ./state { State }

// Starts the server and runs a scene. Put any settings that the server needs here, as in "LIMIT=5".
pub fn play(scene: fn()) {
  settings: [Str] = [
    "ADMIN_EMAIL=admin@example.com",
    "ADMIN_PASSWORD=a-password",
    "SMTP={scenarios.mail_relay_address("smtp")}",
    "MAIL_FROM=app@example.com",
    "SITE_URL=https://app.example",
  ]

  scenarios.run(main, settings: settings, scene)
}

// Stops the server and changes its data, to leave it as an earlier release would have. The rules
// take the change for that user's.
pub fn change_data(user_id: Str = "", change: saved_state.Edit<State, (), error.Error>) {
  scenarios.kill()
  scenarios.main_host().run_function(() => {
    var store = database.open(state.store_options)
    operator = store.operator()
    with saved_state.Store = edit store {
      database.change(rules.no_caller(), (db, tx) => {
        if not user_id.is_empty() { tx.act_for(operator, user_id) }
        change(edit db, edit tx)
      })

      database.close()
    }
  })

  scenarios.start([])
}
