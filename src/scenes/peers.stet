// What scripted clients hear in a test. peers.fakes runs them.

// A line that a client got, with its newline. The text is "closed" if the server closed instead.
pub data Heard { client: Text, at_ms: Int, text: Text }

// All that one client heard, as one text.
pub fn heard_by(client: Str, all: [Heard]) -> Text {
  all.filter(heard => heard.client == client).map(heard => heard.text).join("")
}
