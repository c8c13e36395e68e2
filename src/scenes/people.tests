// The people in the scenes, with their tokens and their connections.
import tasks
import server/scenarios { close, power_loss, remove_file, start, wait, write_file }
import ./client { send }

// Rosa is the clerk. Each person's connection is named after them.
pub const roles = [("rosa", 2), ("ana", 1), ("beto", 1)]

pub fn token_of(person: Str) -> Text { "{person}-0123456789abcdef" }

pub fn tokens_file(listed: [(Str, Int)]) -> Text {
  listed.map(((person, role)) => "{person} {role} {token_of(person)}\n").join("")
}

// Replaces or removes the tokens file, and waits for as long as that may take to have an effect.
pub fn change_tokens(contents: Text?) {
  if contents is some(text) { write_file("tokens", text) } else { remove_file("tokens") }
  wait(2s)
}

pub fn sign_in(person: Str) {
  expect send(person, "AUTH {token_of(person)}").starts_with("OK {person} ")
}

// Signs in on a new connection, and returns the reply.
pub fn authenticate(person: Str) -> Text {
  close(person)
  send(person, "AUTH {token_of(person)}")
}

// Gives everyone a new connection.
pub fn reconnect() {
  for (person, _) in roles {
    close(person)
    sign_in(person)
  }
}

pub fn restart_after_power_loss() {
  power_loss()
  start([])
  reconnect()
}

// Signs Rosa in on another connection.
pub fn open_desk(connection: Str) {
  expect send(connection, "AUTH {token_of("rosa")}") == "OK rosa clerk"
}

// Sends each request from a desk of its own, all at the same time. The test is run many times, with
// the tasks in different orders.
pub fn send_at_once(requests: [Str]) -> List<Text> {
  for desk in 0..requests.size { open_desk("desk-{desk}") }
  simulate(only: [], () => {
    tasks.map_index(requests.size, desk => send("desk-{desk}", requests[desk]))
  })
}
