// Says who has the key, and offers what there is to do about a handover that's been announced.
import icons { Icon }
import widgets/toasts
import ../../share/words
import ../../src/custody { Whereabouts }
import ../../src/directory
import ./parts { InviteeWarning, PhoneLink }

pub view HolderCard(whereabouts: Whereabouts) {
  <div class="holder">
    <span class="emblem"><Icon name={icons.key_round}/></span>
    <div>
      if whereabouts.holder is some(holder) {
        <h2>
          match (whereabouts.is_in_doubt, whereabouts.is_mine) {
            (false, true) => "You have the key"
            (false, false) => "{holder.name} has the key"
            (true, true) => "You were the last to confirm"
            (true, false) => "{holder.name} was the last to confirm"
          }
        </h2>
        <p>
          if whereabouts.since is some(since) { "Since {words.day_and_time(since)}" }
          if not whereabouts.is_mine { <PhoneLink person={holder}/> }
        </p>
      } else {
        <h2>"Nobody has signed for the key yet"</h2>
        <p>"The secretary says who has it, and that person confirms."</p>
      }
    </div>
    <Announcement whereabouts={whereabouts}/>
  </div>
}

view Announcement(whereabouts: Whereabouts) {
  live invitees = Server.directory.invitees()

  receiver = whereabouts.announced_to else return

  <div class="announcement">
    if whereabouts.is_missed { <span class="badge danger">"Missed"</span> }
    if whereabouts.is_announced_to_me {
      <p>
        if whereabouts.holder is some(holder) {
          "{holder.name} is handing the key to you. Have you got it?"
        } else {
          "You've been named as its first holder. Have you got it?"
        }
      </p>
      <button
        class="primary"
        on.click={
          await Server.custody.confirm_announced()
          toasts.show("Thank you. You have the key.", kind: :success)
        }
      >
        "Yes, I have the key"
      </button>
      <button on.click={await Server.custody.withdraw(receiver.id)}>"I won't be getting it"</button>
    } else {
      if whereabouts.is_missed {
        <p>"{receiver.name} hasn't confirmed getting it, so nobody is sure where it is."</p>
        <PhoneLink person={receiver}/>
      } else {
        <p>"Waiting for {receiver.name} to confirm that they have it."</p>
      }
      if whereabouts.may_announce {
        <button on.click={await Server.custody.withdraw(receiver.id)}>"Call that off"</button>
      }
      <InviteeWarning receiver={receiver} invitees={@invitees}/>
    }
  </div>
}
