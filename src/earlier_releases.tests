// Each of these leaves data that only an earlier release would have saved, and restarts the server.
// The scripts in test/ open what such releases really saved.
import error
import server/members
import server/password_reset
import server/rules
import server/saved_state
import server/scenarios { checkpoint }
import ../share/story_text { Details }
import ./account { mailed_code }
import ./newsroom { today }
import ./people { account_id }
import ./records { Story, UserName }
import ./state { State, database }

// Adds stories to today's edition just as they're given, with nothing checked or tidied.
pub fn enter_as_before(author: Str, stories: [Details]) {
  author_id = account_id(author)
  change_data(user_id: author_id, (db, tx) => {
    for details in stories {
      db.add_story(today, tx.new_id(), Story { details, author_id, entered_at: tx.now })
    }
  })
}

// Saves their new name just as it's given.
pub fn rename_as_before(name: Str, new_name: UserName) {
  id = account_id(name)
  change_data(user_id: id, (db, _) => db.names.put(id, new_name))
}

// Disables their account, and leaves their votes.
pub fn disable_as_before(name: Str) {
  id = account_id(name)
  change_data((_, tx) => members.disable(edit tx, id, members.allowed_by_app(), database))
}

// Invites them with no record of who did, and returns the code in their link.
pub fn invite_as_before(name: Str) -> Text {
  since = checkpoint()
  change_data((_, tx) => {
    _ = password_reset.invite(edit tx, "{name}@example.com", members.allowed_by_app(), database)
  })

  mailed_code(name, since)
}

// Stops the server and changes its data. The rules take the change for that user's.
fn change_data(user_id: Str = "", change: saved_state.Edit<State, (), error.Error>) {
  scenarios.kill()
  scenarios.main_host().run_function(() => {
    var store = database.open(state.store_options)
    operator = store.operator()
    with saved_state.Store = edit store {
      database.change(rules.no_caller(), (db, tx) => {
        if not user_id.is_empty() { tx.act_for(operator, user_id) }
        change(edit db, edit tx)
      })

      database.close()
    }
  })

  scenarios.start([])
}
