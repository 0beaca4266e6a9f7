// The rules that every change has to follow, whichever mutation or job made it. If one is broken,
// nothing is saved. `stet prove` also shows that nothing can break one that has a `proved require`.
part of state

pub State is saved_state.Stored {
  keeps_members = true
  keeps_jobs = true
  staff_role = Role.secretary.rank()  // The lowest rank for an export that takes `Staff`.

  fn rules(before: State, after: State, edit tx: saved_state.Tx) {
    State {
      museum,
      volunteers,
      occasions,
      attendance,
      absences,
      trips,
      key,
      key_log,
      visits,
      contacts,
      told: _,
      plan,
      cancellations: _,
      earlier_cancellation_numbers: _,
    } = after

    is_secretary = tx.role >= Role.secretary.rank()

    kept_museum = tx.keeps_rule(
      "only the secretary changes the museum",
      museum == before.museum or is_secretary,
    )
    proved require kept_museum

    only_own_profile = volunteers.all_changes(before.volunteers, (id, _, _) => id == tx.user_id)
    kept_profiles = tx.keeps_rule(
      "only the secretary changes someone else's profile",
      only_own_profile or is_secretary,
    )
    proved require kept_profiles

    only_own_occasions = occasions.all_old_rows(before.occasions, it => it.added_by == tx.user_id)
    kept_occasions = tx.keeps_rule(
      "only whoever added an occasion, or the secretary, changes it",
      only_own_occasions or is_secretary,
    )
    proved require kept_occasions

    only_own_plans = attendance.all_changes(before.attendance, (ids, _, _) => ids.1 == tx.user_id)
      and absences.all_changes(before.absences, (ids, _, _) => ids.0 == tx.user_id)
    kept_whereabouts =
      tx.keeps_rule("only you or the secretary say where you'll be", only_own_plans or is_secretary)
    proved require kept_whereabouts

    are_trips_right = trips.all_changes(before.trips, (_, old_trip, new_trip) => {
      trip = old_trip else return is_secretary
      new_trip == Trip { ..trip, is_called_off: true }
        and (is_secretary or tx.user_id == trip.giver or tx.user_id == trip.receiver)
    })

    kept_trips = tx.keeps_rule(
      "the secretary arranges a trip, which they or its two people can only call off",
      are_trips_right,
    )
    proved require kept_trips

    are_trips_new = plan.all(it => {
      trip = trips.get(it.occasion) else return true
      before.plan.has(it)
        or (not before.trips.has(it.occasion) and trip.handover(it.occasion) == it)
    })

    tx.guard_rule("a trip enters the plan only as it's arranged", are_trips_new)

    has_moved = key.holder != before.key.holder
    is_confirmed = key.holder == tx.user_id and before.expects_key_at(tx.user_id)
    kept_holder = tx.keeps_rule(
      "the holder changes only when the receiver confirms",
      not has_moved or is_confirmed,
    )
    proved require kept_holder

    is_announcing = key.announced_to is not none and key.announced_to != before.key.announced_to
    kept_announcing = tx.keeps_rule(
      "only the holder or the secretary announces a handover",
      not is_announcing or before.key.holder == tx.user_id or is_secretary,
    )
    proved require kept_announcing

    waiting_since = if before.key.announced_to is none {
      some(tx.now)
    } else {
      before.key.announced_at
    }

    kept_wait = tx.keeps_rule(
      "an extra handover's hours run from the first announcement",
      key.announced_to is none or key.announced_at == waiting_since,
    )
    proved require kept_wait

    is_logged = key_log.size() == before.key_log.size() + 1
      and key_log.get(key_log.size()) is some(receipt)
      and receipt.giver == before.key.holder
      and key.holder == receipt.receiver
    is_log_right = key_log.all_old_rows(before.key_log, _ => false)
      and (if has_moved { is_logged } else { key_log.size() == before.key_log.size() })
    kept_log =
      tx.keeps_rule("the log has each change of holder, and is never altered", is_log_right)
    proved require kept_log

    are_visits_unchanged = visits.all_changes(before.visits, (_, _, _) => false)
      and contacts.all_changes(before.contacts, (_, _, _) => false)
    kept_visits =
      tx.keeps_rule("only the secretary changes visits", are_visits_unchanged or is_secretary)
    proved require kept_visits

    are_undone_rightly = visits.all_changes(before.visits, (_, old_visit, new_visit) => {
      visit = old_visit else return true
      if not visit.is_cancelled or new_visit?.is_cancelled != false { return true }
      new_visit == Visit { ..visit, is_cancelled: false }
        and before.wall_time(tx.now) < visit.span.starts
    })

    kept_undoing = tx.keeps_rule(
      "a cancelled visit only comes back as it was, before it starts",
      are_undone_rightly,
    )
    proved require kept_undoing

    kept_plan = tx.keeps_rule(
      "only the secretary or a new holder changes the plan",
      plan == before.plan or is_secretary or has_moved,
    )
    proved require kept_plan

    if not tx.skips_proof {
      proved require if chain.is_in_sequence(before.plan) { chain.is_in_sequence(plan) }
    }

    if not are_visits_unchanged or plan != before.plan or has_moved {
      // An extra handover is saved even if it strands a visit, since it says where the key is.
      is_extra = has_moved and before.key.announced_to == tx.user_id and are_visits_unchanged
      now = before.wall_time(tx.now)
      if not tx.skips_proof {
        proved require promises.books_only_safe(before, after, now, tx.now)
        proved require promises.makes_none_overlap(before, after)
        proved require promises.plans_only_possible(before, after, now)
        proved require promises.revives_no_trip(before, plan)
        proved require if not is_extra and chain.is_in_sequence(before.plan) {
          promises.strands_none(before, after, now)
        }

        proved require if has_moved and not is_extra {
          before.plan.first() is some(next) and promises.holder_can_spare_key(before, now, next)
        }
      }

      if not is_extra { guard_calendar(before, after, edit tx) }
    }

    are_with_guides = visits.all_changes(
      before.visits,
      (id, _, visit) => visit is none or contacts.get(id)?.owner == visit?.guide,
    )
      and contacts.all_changes(
        before.contacts,
        (id, _, contact) => contact?.owner == visits.get(id)?.guide,
      )
    tx.guard_rule("a visit's contact details belong to its guide", are_with_guides)
    if not tx.skips_proof {
      proved require if promises.contacts_are_with_guides(before) {
        promises.contacts_are_with_guides(after)
      }
    }
  }

  // A confirmation takes the first handover off the plan, so the proof that it strands no visit
  // relies on this. A release also tests it on the plan that it starts with.
  fn invariants(_before: State, after: State, edit checks: saved_state.Checks) {
    is_in_order = chain.is_in_sequence(after.plan)
    checks.guard_rule("the planned handovers come one after another", is_in_order)
  }
}

// Whether a handover to them has been announced, or is next in the plan and is from the holder.
fn State.expects_key_at(self, volunteer: Str) -> Bool {
  @key.announced_to == volunteer
    or (@plan.first() is some(next) and next.receiver == volunteer and @key.holder == next.giver)
}

// Every change is proved to keep these, in the terms of promises.stet. They're checked again here,
// since a proof takes the store's word for what its tables do.
fn guard_calendar(before: State, after: State, edit tx: saved_state.Tx) {
  (was, is_now) = (Forecast(before, tx.now), Forecast(after, tx.now))
  on_track = is_now.on_track()
  stops = forecast.stops(after, is_now.situation.now)
  earlier_stops = forecast.stops(before, is_now.situation.now)

  are_reached = stops.all(stop => earlier_stops.has(stop) or on_track.has(stop))
  tx.guard_rule("a visit is booked only if the key can reach its guide", are_reached)

  strands_none = was.on_track().all(stop => on_track.has(stop) or not stops.has(stop))
  tx.guard_rule("no visit is stranded by a change to the calendar", strands_none)

  are_apart = stops.all(stop => stops.count(other => other.span.overlaps(stop.span)) == 1)
  tx.guard_rule("no two visits overlap", are_apart)
}
