// Reading the mail that a scene's server has sent.
import server/scenarios { Checkpoint, checkpoint, last_as_reply, set_peer, wait }
import ./leagues { each_name }

pub const at_first_table: Text = "You're at table 1."
pub const being_redone: Text = "The tables are being redone. You're still signed up."
pub const no_longer_on: Text = "You're no longer signed up for this evening."
pub const is_canceled: Text = "This evening has been canceled."

pub const needs_new_seating: Text =
  "A player has given up their seat, so this evening needs a new seating."

// Lets the mail so far go, so that what follows the checkpoint is new.
pub fn mail_gone() -> Checkpoint {
  wait(10s)
  checkpoint()
}

// Lets the mail go, and returns the first line of each one to them.
pub fn news(name: Str, since: Checkpoint) -> List<Text> {
  wait(10s)
  since.outgoing_calls("MAIL {name}@example.com").map(sent => Text(sent.body.lines()[0]))
}

// The same for each of them in turn, as in "ann: You're at table 1."
pub fn all_news(names: Str, since: Checkpoint) -> List<Text> {
  each_name(names).flat_map(name => news(name, since).map(line => "{name}: {line}"))
}

// What `all_news` gives if each of them was told just this.
pub fn each_told(names: Str, line: Str) -> List<Text> {
  each_name(names).map(name => "{name}: {line}")
}

// The whole of the newest mail to them.
pub fn last_mail(name: Str, since: Checkpoint) -> Text {
  last_as_reply(since.outgoing_calls("MAIL {name}@example.com")).body
}

// Brings the mail relay back, and waits for the letters to be tried again.
pub fn relay_restored() -> Checkpoint {
  since = checkpoint()
  set_peer("smtp", :ok)
  wait(2h)
  since
}
