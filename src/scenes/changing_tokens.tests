// How the server follows the tokens file, and what it does while that can't be used.
import server/scenarios {
  checkpoint, read_file_bytes, reload_config, remove_file, wait, write_file,
}
import ../main { with_server }
import ./client { expect_hang_up, send }
import ./hearings { publish_demo }
import ./people { authenticate, change_tokens, reconnect, roles, token_of, tokens_file }

with scenarios

test "a change to the tokens file reaches connections that are already open" {
  with_server(() => {
    change_tokens(tokens_file([("rosa", 1), ("beto", 2)]))
    expect send("rosa", "CREATE h 4 10 quechua") == "ERR denied"
    expect send("beto", "CREATE h 4 10 quechua") == "OK 3"

    expect_hang_up("ana", "INFO h", "ERR token")
  })
}

test "a tokens file that can't be used is logged once, and so is its mending" {
  without_ana = tokens_file([("rosa", 2), ("beto", 1)])
  (contents, problem): (Text?, Str) = each(
    (none, "missing"),
    ("", "empty"),
    (without_ana + "ciro clerk {token_of("ciro")}\n", "line 3"),
  )
  with_server(() => {
    wait(3s)
    broken = checkpoint()
    change_tokens(contents)
    expect send("ana", "LIST") == "ERR down"
    wait(10s)
    expect broken.log_lines() is [line]
      and line.contains("reload: failed")
      and line.contains(problem)

    mended = checkpoint()
    change_tokens(without_ana)
    expect authenticate("ana") == "ERR token"
    expect send("beto", "LIST") == "OK 0"
    wait(10s)
    expect mended.log_lines() == ["reload: done"]
  })
}

test "a short token is warned of once for each version of the file" {
  with_server(() => {
    for token in ["short", "shorter"] {
      since = checkpoint()
      change_tokens("rosa 2 {token}\n")
      wait(10s)
      expect since.log_lines().count(line => line.contains("can be guessed")) == 1
    }
  })
}

test "SIGHUP has the tokens file read at once" {
  (contents, answer) = each(("", "ERR down"), ("# Nobody.\n", "ERR token"))
  with_server(() => {
    reload_config([("tokens", contents)])
    for (person, _) in roles { expect send(person, "LIST") == answer }
  })
}

test "a bad line in the tokens file stops everyone until it's mended" {
  with_server(() => {
    publish_demo()
    since = checkpoint()
    change_tokens(tokens_file([("rosa", 2)]) + "beto 1\n")
    expect_hang_up("ana", "GET demo quechua 1", "ERR down")
    expect_hang_up("rosa", "UNSEAL demo witness", "ERR down")
    for person in ["ana", "rosa"] {
      expect_hang_up("new-{person}", "AUTH {token_of(person)}", "ERR down")
    }

    expect since.was_logged("line 2")

    change_tokens(tokens_file([("rosa", 2)]))
    expect authenticate("ana") == "ERR token"
    expect authenticate("rosa") == "OK rosa clerk"
    expect send("rosa", "ORDER demo") == "OK 1 1\nwitness quechua 0 1 spanish 2 3"
  })
}

test "a missing or empty tokens file stops everyone, and one with only comments lists nobody" {
  with_server(() => {
    change_tokens(none)
    expect authenticate("rosa") == "ERR down"
    change_tokens("")
    expect authenticate("rosa") == "ERR down"
    change_tokens("# nobody\n")
    expect authenticate("rosa") == "ERR token"
    change_tokens(tokens_file([("rosa", 2), ("ana", 1)]))
    expect authenticate("rosa") == "OK rosa clerk"
    expect authenticate("ana") == "OK ana interpreter"
  })
}

test "a malformed line gets its usual error while the tokens file can't be used" {
  with_server(() => {
    expect send("second", "AUTH {token_of("ana")}") == "OK ana interpreter"
    change_tokens(none)
    expect_hang_up("ana", "INFO", "ERR bad")
    expect_hang_up("second", "INFO ondas", "ERR down")
  })
}

// ## Any series of edits

// What may be wrong with the file. Each is something that the server refuses to start with.
type Flaw = missing | empty | no_token | no_role | extra_word | repeated_token | cut_off | not_utf8

type ListedRole = Int where 0 <= it <= 3

// A version of the file, with each person's role if they have a line.
type TokensEdit {
  rosa: ListedRole?,
  ana: ListedRole?,
  flaw: Flaw?,
  pause_ms: u8,  // This moves the edit around in the server's cycle of checks.
}

type TokensEdits = List<TokensEdit> where it.size <= 6

fn TokensEdit.entries(self) -> List<(Str, Int?)> { [("rosa", @rosa), ("ana", @ana)] }

fn TokensEdit.apply(self) {
  good = "# The court's people.\n"
    + tokens_file(@entries().filter_map(((person, role)) => some((person, try role))))
  token = token_of("ciro")
  match @flaw {
    none => write_file("tokens", good)
    some(:missing) => if read_file_bytes("tokens") is not none { remove_file("tokens") }
    some(:empty) => write_file("tokens", "")
    some(:no_token) => write_file("tokens", good + "ciro 1\n")
    some(:no_role) => write_file("tokens", "ciro {token}\n" + good)
    some(:extra_word) => write_file("tokens", good + "ciro 1 {token} clerk\n")
    some(:repeated_token) => write_file("tokens", good + "ciro 1 {token}\ndora 1 {token}\n")
    some(:cut_off) => write_file("tokens", good + "ciro 1 {token[..8]}")
    some(:not_utf8) => write_file("tokens", concat([good, [0xf1], " 1 {token}\n"]))
  }
}

// The answer to AUTH depends on the file as it is now, and on nothing that came before.
fn TokensEdit.answer(self, person: Str, role: Int?) -> Text {
  if @flaw is not none { return "ERR down" }
  match role {
    some(1) => "OK {person} interpreter"
    some(2) => "OK {person} clerk"
    else => "ERR token"
  }
}

test "two seconds after any edit, just those whom a good tokens file lists are served" (
  edits: TokensEdits,
) {
  set_time_limit(120s)
  with_server(() => {
    publish_demo()
    expect send("rosa", "CLEAR demo witness ana") == "OK 2"
    since = checkpoint()
    var connected = Set.of<Text>(["rosa", "ana"])
    for change in edits {
      wait(Duration.from_ms(4 * Int(change.pause_ms)))
      change.apply()
      wait(2s)
      for (person, role) in change.entries() {
        answer = change.answer(person, role)
        is_served = answer.starts_with("OK ")
        if connected.has(person) and is_served { expect send(person, "LIST") == "OK 1\ndemo" }
        if connected.has(person) and not is_served {
          expect_hang_up(person, "REVOKE demo witness ana", answer)
        }

        expect authenticate(person) == answer
        if is_served { connected.add(person) } else { connected.swap_remove(person) }
      }
    }

    change_tokens(tokens_file(roles))
    reconnect()
    expect send("rosa", "ORDER demo") == "OK 2 1\nwitness quechua 0 1 spanish 2 3 ana"
    expect not since.was_logged("0123")  // Every token has this in it, even the one that's cut off.
  })
}
