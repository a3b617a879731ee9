// Reads what the people in a scene are emailed.
import server/scenarios { Checkpoint, checkpoint, set_peer, wait }

// The text of each email to this person, without its closing link.
pub fn mail_since(since: Checkpoint, name: Str) -> List<Text> {
  since.outgoing_calls("MAIL {name}@example.com")
    .map(it => Text(it.body.cut_text("https://app.example").0.trim()))
}

pub fn subjects_since(since: Checkpoint, name: Str) -> List<Text> {
  since.outgoing_calls("MAIL {name}@example.com").map(it => Text(it.header("Subject")))
}

// Returns the text of the one email that `act` sends to this person.
pub fn mail_to(name: Str, act: fn()) -> Text {
  since = checkpoint()
  act()
  wait(20s)
  sent = mail_since(since, name)
  expect sent.size == 1
  sent[0]
}

// Returns what that person is sent of the emails that `act` causes with the relay down.
pub fn held_up(name: Str, act: fn()) -> List<Text> {
  wait(20s)
  since = checkpoint()
  set_peer("smtp", :down)
  act()
  wait(1m)
  set_peer("smtp", :ok, optional: true)
  wait(20m)
  mail_since(since, name)
}
