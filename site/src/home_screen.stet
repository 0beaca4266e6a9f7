// The first screen: who has the key, what you have to do, and where the key goes next.
import ../../share/words
import ../../src/account
import ../../src/custody
import ../../src/duties
import ../../src/journey
import ../../src/museum
import ./duty_cards { DutyCards }
import ./first_steps { FirstSteps }
import ./flags { Flags, RepairOffer }
import ./holder_card { HolderCard }
import ./journey_line { JourneyLine }
import ./layout { Shell }
import ./parts { BookButton }

const steps_shown = 10

view HomeScreen() at "/" in Shell {
  live me = await Server.account.me()
  live today = await Server.museum.today()
  live whereabouts = await Server.custody.whereabouts()
  live my_duties = await Server.duties.mine()
  live steps = await Server.journey.to_come()

  <header>
    <hgroup>
      <h1>"Hello, {@me.profile.name}"</h1>
      <p>{words.full_day(@today)}</p>
    </hgroup>
    if @me.is_secretary { <BookButton/> }
  </header>
  <HolderCard whereabouts={@whereabouts}/>

  // The secretary has to deal with flags first. For anyone else, their own part comes first.
  if @me.is_secretary {
    <FirstSteps has_holder={@whereabouts.holder is not none}/>
    <div class="trouble"><Flags steps={@steps}/><RepairOffer/></div>
  }
  <div class="halves">
    <section>
      <h2>"Your part"</h2>
      <DutyCards duties={@my_duties} my_id={@me.id} today={@today}/>
    </section>
    <section>
      if not @me.is_secretary { <Flags steps={@steps}/> }
      <h2>"Where the key goes next"</h2>
      if @steps.is_empty() {
        <p class="empty">"No visits are booked, so it stays where it is."</p>
      }
      <JourneyLine
        steps={@steps[..min(@steps.size, steps_shown)]}
        has_missed_extra={@whereabouts.is_missed}
      />
      if @steps.size > steps_shown { <p><a href="/key">"See the whole journey"</a></p> }
    </section>
  </div>
}
