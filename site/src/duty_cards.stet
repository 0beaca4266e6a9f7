// A card for each thing that a volunteer has to do.
import icons { Icon }
import time { Date }
import widgets/dialog
import widgets/toasts
import ../../share/words
import ../../src/duties { Duty, Errand }
import ../../src/handovers
import ../../src/journey { ShownVisit }
import ../../src/occasions
import ../../src/trips
import ./journey_line { VisitBadge, where_held }
import ./parts { DateLeaf, PhoneLink }
import ./trip_button { CallOffButton }

pub view DutyCards(duties: [Duty], my_id: Str, today: Date) {
  live to_call_off = Server.trips.to_call_off()

  if duties.is_empty() {
    <p class="empty">"Nothing for now. If the key is to come your way, it'll say so here."</p>
  }
  <ul class="duties">
    for duty in duties key key_of(duty) {
      match duty {
        :errand(errand) => <ErrandCard
          errand={errand}
          my_id={my_id}
          today={today}
          to_call_off={@to_call_off}
        />
        :guide(visit) => <GuidingCard visit={visit} today={today}/>
      }
    }
  </ul>
}

fn key_of(duty: Duty) -> Text {
  match duty {
    :errand(errand) => "{errand.handover.span.starts.minutes}"
    :guide(visit) => copy visit.id
  }
}

view ErrandCard(errand: Errand, my_id: Str, today: Date, to_call_off: List<Text>?) {
  live handover = errand.handover
  live date = @handover.span.date()
  live other = if errand.part is :give { @handover.receiver } else { @handover.giver }

  fn confirm() {
    (giver, starts) = (copy @handover.giver, @handover.span.starts)
    question = "Has {giver.name} already given you the key?"
    if not errand.has_started and not await dialog.confirm(question, accept: "Yes, I have it") {
      return
    }

    await Server.handovers.confirm(giver.id, starts)
    toasts.show("Thank you. You have the key.", kind: :success)
  }

  fn drop_out() {
    (occasion, day) = (copy @handover.occasion_id, @date)
    is_sure = await dialog.confirm(
      "Miss {@handover.occasion} on {words.day(day)}?",
      detail: "The visits that need this handover will be flagged, so that the secretary can find another way.",
      accept: "I'll miss it",
    )

    if is_sure {
      await Server.occasions.set_skipping(occasion, my_id, day, true)
    }
  }

  <li class="card dated" class.troubled={@handover.status != :planned}>
    <DateLeaf date={@date}/>
    <div>
      <h3>
        if errand.part is :give {
          "Give the key to {@other.name}"
        } else {
          "Get the key from {@other.name}"
        }
      </h3>
      <p class="muted">
        "{where_held(@handover)} · {words.hours(@handover.span)} · {words.how_soon(@date, today)}"
      </p>
      if warning(errand) is some(text) { <p class="note">{text}</p> }
      <div class="row">
        if errand.part is :confirm {
          <button
            class={if errand.has_started { "primary" } else { "" }}
            on.click={await confirm()}
          >
            <Icon name={icons.check}/>
            "I have the key"
          </button>
        }
        if @handover.status is :planned and not @handover.is_trip {
          <button aria-label="I can't make it on {words.day(@date)}" on.click={await drop_out()}>
            "I can't make it"
          </button>
        }
        <CallOffButton handover={@handover} allowed={to_call_off}/>
        <PhoneLink person={@other}/>
      </div>
    </div>
  </li>
}

fn warning(errand: Errand) -> Text? {
  (giver, receiver) = (errand.handover.giver.name, errand.handover.receiver.name)
  match (errand.handover.status, errand.part) {
    (:called_off, _) => "You won't both be there now, so the secretary will look for another way."
    (:missed, :wait(advice)) => copy advice
    _ if errand.is_held_up => "The key is held up earlier in the chain, so this may change."
    (:missed, :give) => "{receiver} hasn't confirmed. If you did hand it over, ask them to."
    (:missed, :confirm) =>
      "Did {giver} give it to you? If so, please confirm, since visits are waiting on it."
    (:planned, _) => none
  }
}

view GuidingCard(visit: ShownVisit, today: Date) {
  <li class="card dated" class.troubled={visit.status is :flagged(_)}>
    <DateLeaf date={visit.span.date()}/>
    <div>
      <h3>"Show " <a href="/visits/{visit.id}">{visit.party}</a> " round"</h3>
      <p class="muted">
        "{visit.size.with_noun("visitor", "visitors")} · {words.hours(visit.span)} · {words.how_soon(visit.span.date(), today)}"
      </p>
      if visit.status is :flagged(reason) { <p class="note">{reason}</p> }
      <div class="row"><VisitBadge status={visit.status}/></div>
    </div>
  </li>
}
