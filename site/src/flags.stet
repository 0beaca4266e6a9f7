// Tells everyone which visits are flagged, and offers the secretary a new chain.
import calls
import icons { Icon }
import locale
import widgets/toasts
import ../../share/words
import ../../src/journey { ShownVisit, Step }
import ../../src/repairs { Repair }
import ./journey_line { PlanChanges }
import ./parts { PhoneLink }

pub view Flags(steps: [Step]) {
  live flagged = steps.filter_map(step => {
    if step is :visit(visit) and visit.status is :flagged(reason) {
      (copy visit, copy reason)
    } else {
      none
    }
  })

  if not @flagged.is_empty() {
    <div class="flags" role="status">
      <h2>
        <Icon name={icons.flag}/>"{@flagged.size.with_noun("visit is", "visits are")} flagged"
      </h2>
      // Several visits are often flagged for one reason, which is then given once.
      for reason in Set.of(@flagged.map(it => copy it.1)) {
        <div>
          <p>{reason}</p>
          <ul>
            for (visit, its_reason) in @flagged if its_reason == reason key visit.id {
              <li>
                <a href="/visits/{visit.id}">{visit.party}</a>", {words.day_and_hours(visit.span)}"
              </li>
            }
          </ul>
        </div>
      }
    </div>
  }
}

pub view RepairOffer() {
  live found = Server.repairs.preview()

  repair = @found else return

  if has_changes(repair) or not repair.lost.is_empty() { <RepairCard repair={repair}/> }
}

fn has_changes(repair: Repair) -> Bool {
  not repair.changes.added.is_empty() or not repair.changes.dropped.is_empty()
}

view RepairCard(repair: Repair) {
  live decision = calls.deciding_on(repair)

  <div class="card stack repair">
    if not repair.rescued.is_empty() {
      <h2>"A new chain would rescue {parties(repair.rescued)}"</h2>
      <PlanChanges changes={repair.changes}/>
    } else if not repair.lost.is_empty() {
      <h2>"No new chain would help"</h2>
    } else {
      <h2>"Some handovers are no longer needed"</h2>
      <PlanChanges changes={repair.changes}/>
    }
    if not repair.lost.is_empty() {
      <p>
        "Nothing rescues {locale.list(repair.lost.map(visit => copy visit.party))}. You could change the time or the guide, arrange "
        <a href="/key">"an extra handover"</a>
        ", or cancel."
      </p>
    }
    if repair.changes.dropped.first_where(it => it.status is :missed) is some(missed) {
      <p class="alert warning">
        "Ask {missed.receiver.name} first. If they did get the key, they only have to confirm, and nothing needs to change. "
        <PhoneLink person={missed.receiver}/>
      </p>
    }
    if not repair.rescued.is_empty() or repair.lost.is_empty() {
      <div class="row">
        <button
          class="primary"
          on.click={
            await Server.repairs.apply(@decision.seen)
            toasts.show("The plan has been changed.", kind: :success)
          }
        >
          "Change the plan"
        </button>
      </div>
    }
  </div>
}

fn parties(visits: [ShownVisit]) -> Text {
  [only] = visits else return "{visits.size} visits"
  copy only.party
}
