// The rules that every change has to follow, whichever mutation or job made it. If one is broken,
// nothing is saved. `stet prove` also shows that nothing can break one that has a `proved require`.
part of state

pub State is saved_state.Stored {
  keeps_members = true
  keeps_jobs = true
  staff_role = Role.secretary.rank()  // The lowest rank for an export that takes `Staff`.

  fn rules(before: State, after: State, edit tx: saved_state.Tx) {
    State { museum, volunteers, occasions, attendance } = after
    is_secretary = tx.role >= Role.secretary.rank()

    tx.guard_rule("only the secretary changes the museum", museum == before.museum or is_secretary)

    only_own_profile = volunteers.all_changes(before.volunteers, (id, _, _) => id == tx.user_id)
    tx.guard_rule(
      "only the secretary changes someone else's profile",
      only_own_profile or is_secretary,
    )

    only_own_occasions = occasions.all_old_rows(before.occasions, it => it.added_by == tx.user_id)
    tx.guard_rule(
      "only whoever added an occasion, or the secretary, changes it",
      only_own_occasions or is_secretary,
    )

    only_own_plans = attendance.all_changes(before.attendance, (key, _, _) => key.1 == tx.user_id)
    tx.guard_rule("only you or the secretary say where you'll be", only_own_plans or is_secretary)
  }
}
