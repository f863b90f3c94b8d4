// Who may see and do what. Queries and mutations get their rows from these functions, and don't
// test the caller themselves.
//
// Everyone with an account is a curator, and may read all of the newsroom's work. Only the server
// can make a `User`, so a function that takes one can't be called for a visitor.
part of state

// ## Editions

// The latest day comes first.
pub fn State.all_editions(self, _curator: User) -> List<(Date, Edition)> {
  @editions.all().reversed().to_list()
}

pub fn State.has_edition(self, _curator: User, day: Date) -> Bool { @editions.has(day) }

pub fn State.edition(self, _curator: User, day: Date) -> Edition {
  @editions.get(day) else fail calls.not_found("There's no edition for that day.")
}

// Returns an edition that hasn't been published, since nothing changes after that.
pub fn State.open_edition(self, curator: User, day: Date) -> Edition {
  edition = @edition(curator, day)
  if edition.stage is :published {
    fail calls.forbidden("This edition has been published, so it can't be changed.")
  }

  edition
}

pub fn State.edition_to_manage(self, user: User, tx: Tx, day: Date) -> Edition {
  check_is_editor(tx)
  @open_edition(user, day)
}

pub fn check_is_editor(tx: Tx) {
  if not roles.is_editor(tx.role) { fail calls.forbidden("Only an editor can do that.") }
}
