// Tells everyone which visits are flagged, and offers the secretary a new chain or special trips.
import calls
import icons { Icon }
import locale
import widgets/toasts
import ../../share/words
import ../../src/journey { Step }
import ../../src/repairs { Repair }
import ./journey_line { PlanChanges }
import ./trip_offers { TripOffers }

pub view Flags(steps: [Step]) {
  live flagged = steps.filter_map(step => {
    if step is :visit(visit) and visit.status is :flagged(reason) {
      (copy visit, copy reason)
    } else {
      none
    }
  })

  if not @flagged.is_empty() {
    <div class="flags" role="status">
      <h2>
        <Icon name={icons.flag}/>"{@flagged.size.with_noun("visit is", "visits are")} flagged"
      </h2>
      // Several visits are often flagged for one reason, which is then given once.
      for reason in Set.of(@flagged.map(it => copy it.1)) {
        <div>
          <p>{reason}</p>
          <ul>
            for (visit, its_reason) in @flagged if its_reason == reason key visit.id {
              <li>
                <a href="/visits/{visit.id}">{visit.party}</a>", {words.day_and_hours(visit.span)}"
              </li>
            }
          </ul>
        </div>
      }
    </div>
  }
}

// `visit` is the id of the one whose page this is on.
pub view RepairOffer(visit: Str = "") {
  live found = Server.repairs.preview()

  repair = @found else return

  if repair.refusal is some(reason) {
    <div class="card stack repair">
      <h2>"The plan has to wait"</h2>
      <p>{reason}</p>
    </div>
  }

  // A chain is less trouble than a trip, so it comes first if it rescues anything.
  if not repair.rescued.is_empty() { <RepairCard repair={repair}/> }
  <TripOffers offers={repair.by_trip} first={visit}/>
  if repair.rescued.is_empty() and (has_changes(repair) or not beyond_rescue(repair).is_empty()) {
    <RepairCard repair={repair}/>
  }
}

// The parties that neither a chain nor special trips would rescue.
fn beyond_rescue(repair: Repair) -> List<Text> {
  repair.lost
    .filter(lost => not repair.by_trip.any(it => it.visit.id == lost.id))
    .map(it => copy it.party)
}

fn has_changes(repair: Repair) -> Bool {
  not repair.changes.added.is_empty() or not repair.changes.dropped.is_empty()
}

view RepairCard(repair: Repair) {
  live decision = calls.deciding_on(repair)

  <div class="card stack repair">
    <h2>{heading(repair)}</h2>
    if not beyond_rescue(repair).is_empty() {
      <p>
        "Nothing rescues {locale.list(beyond_rescue(repair))}. You could change the time or the guide, arrange "
        <a href="/key">"an extra handover"</a>
        ", or cancel."
      </p>
    }
    if has_changes(repair) {
      <PlanChanges changes={repair.changes} leaves_flags={not repair.lost.is_empty()}/>
      <div class="row">
        <button
          class.primary={not repair.rescued.is_empty()}
          on.click={
            await Server.repairs.apply(@decision.seen)
            toasts.show("The plan has been changed.", kind: :success)
          }
        >
          "Change the plan"
        </button>
      </div>
    }
  </div>
}

fn heading(repair: Repair) -> Text {
  remedy: Text = if repair.changes.added.is_empty() {
    "Dropping {repair.changes.dropped.size.with_noun("handover", "handovers")}"
  } else {
    "A new chain"
  }

  match repair.rescued {
    [] if repair.lost.is_empty() => "Some handovers are no longer needed"
    [] => "No new chain would help"
    [only] => "{remedy} would rescue {only.party}"
    else => "{remedy} would rescue {repair.rescued.size} visits"
  }
}
