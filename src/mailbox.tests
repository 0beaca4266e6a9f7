// Reads the mail that the villagers are sent.
import server/scenarios { Checkpoint, checkpoint, wait }

with scenarios

// Does something, waits for the next round of mail, and returns each line with who was sent it.
pub fn mail_after(act: fn()) -> List<Text> {
  since = checkpoint()
  act()
  wait(6m)
  ["ann", "bo", "cy", "sue"].flat_map(name => lines_to(name, since))
}

pub fn lines_to(name: Str, since: Checkpoint) -> List<Text> {
  lines =
    since.outgoing_calls("MAIL {name}@").flat_map(call => call.body.lines().map(it => Text(it)))
  lines.filter(it => not it.is_blank() and not it.starts_with("https:")).map(it => "{name}: {it}")
}
