// The rules that every change has to follow, whichever mutation, job or sign-up made it. If one is
// broken, nothing is saved. Those that are followed by `proved require` are also proved of every
// mutation, including any that's added later. state.tests breaks each of them on purpose.
part of state

pub State is saved_state.Stored {
  keeps_members = true
  keeps_jobs = true
  staff_role = Role.editor.rank()  // The lowest rank for an export that takes `Staff`.

  fn rules(before: State, after: State, edit tx: Tx) {
    State { names, editions } = after
    is_editor = roles.is_editor(tx.role)

    only_own_name = names.all_changes(before.names, (member_id, _, _) => member_id == tx.user_id)
    tx.guard_rule("only an editor can set someone else's name", only_own_name or is_editor)

    only_editors = editions.all_changes(before.editions, (_, _, _) => is_editor)
    kept_editors = tx.keeps_rule("only an editor can change an edition", only_editors)
    proved require kept_editors
  }
}
