// Signing in, and a user's own account.
import calls { Edit }
import server/backend { Password, Session, Tx, User }
import ./records
import ./spelling
import ./state { database, State }
import ./typed_words

pub type UserName = records.UserName

pub fn name_of(db: State, user_id: Str) -> Text { db.names.get(user_id) else "" }

export query my_name(user: User, db: State) -> UserName { own_name(db, user.id) }

fn own_name(db: State, user_id: Str) -> UserName {
  db.names.get(user_id) else panic("every account is given a name")
}

// A name is never taken from its own holder, even if an earlier release let someone share it.
pub fn is_taken(db: State, user_id: Str, name: Str) -> Bool {
  claim result
    == (not has_name(db, user_id, name) and any other_id: Text { has_name(db, other_id, name) })

  wanted = spelling.likeness(name)
  if db.names.get(user_id) is some(own) and spelling.likeness(own) == wanted { return false }
  db.names.all().values().any(other => spelling.likeness(other) == wanted)
}

spec fn has_name(db: State, user_id: Str, name: Str) -> Bool {
  db.names.row(user_id) is some(saved) and spelling.likeness(saved) == spelling.likeness(name)
}

// Saves a name that `typed_words.name` has returned, unless it's taken.
pub fn set_name(edit db: State, user_id: Str, name: UserName) {
  if is_taken(db, user_id, name) { fail calls.invalid("That name is taken.") }
  db.names.put(user_id, name)
}

// Others see this name on their stories and their votes.
export mutation rename(edit db: State, edit tx: Tx, change: Edit<UserName>) -> UserName {
  name = typed_words.name(change.over(own_name(db, tx.user_id)))
  set_name(edit db, tx.user_id, name)
  name
}

export query is_editor(user: User) -> Bool { state.is_editor(user) }
export query is_admin(user: User) -> Bool { state.is_admin(user) }

// Every account can vote, so one person could vote many times if they could make their own. No
// screen calls this. It's here to tell any other caller what they need.
// allow(unread): the parameters' names are the fields that such a call may have.
export mutation join(
  edit session: Session,
  name: UserName,
  email: Text,
  password: Password,
  code: Text?,
) by anyone {
  safe to repeat

  fail calls.forbidden("You need an invitation to join.")
}

export mutation sign_in(edit session: Session, email: Text, password: Password) by anyone {
  safe to repeat

  backend.sign_in(edit session, email, password, database)
}

export mutation change_password(
  edit session: Session,
  user: User,
  old_password: Password,
  new_password: Password,
) {
  backend.change_password(edit session, user, old_password, new_password, database, (_, _) => {})
}
