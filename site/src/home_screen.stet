// The first screen.
import ../../src/account
import ../../src/custody
import ./holder_card { HolderCard }
import ./layout { Shell }

view HomeScreen() at "/" in Shell {
  live me = await Server.account.me()
  live whereabouts = await Server.custody.whereabouts()

  <h1>"Hello, {@me.profile.name}"</h1>
  <HolderCard whereabouts={@whereabouts}/>
}
