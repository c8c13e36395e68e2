// What the log says of amendments.
import server/scenarios { checkpoint, close, set_disk_fault, wait, write_bytes }
import ../main { with_server }
import ./client { amendments_since, send, with_turns }
import ./hearings { publish_demo }
import ./people { change_tokens, token_of }

with scenarios

test "each accepted amendment is logged with its time, clerk, arguments and version" {
  with_server(() => {
    publish_demo()
    expect send("rosa", "CLEAR demo witness ana") == "OK 2"
    for (line, version) in [
      ("CLEAR demo witness rosa", 3),
      ("REVOKE demo witness rosa", 4),
      ("CLEAR demo witness ana", 4),
      ("SEAL demo address spanish 0 2 quechua 1 4", 5),
      ("UNSEAL demo address", 6),
      ("CLEAR demo witness ana 99", 6),
      ("UNSEAL demo witness 6", 7),
    ] {
      since = checkpoint()
      expect send("rosa", line) == "OK {version}"
      expect amendments_since(since) == ["amendment by rosa to version {version}: {line}"]
    }
  })
}

test "an EXTEND is logged with every turn that was sent, even those that it skipped" {
  turns = ["quechua 2 3 spanish 3 4", "quechua 0 1 spanish 2 3", "quechua 2 3 spanish 3 4"]
  with_server(() => {
    publish_demo()
    for _ in 0..2 {
      since = checkpoint()
      expect send("rosa", with_turns("EXTEND demo witness", turns)) == "OK 2"
      expect amendments_since(since) == [
        "amendment by rosa to version 2: EXTEND demo witness 3",
        "turn 1 of 3: quechua 2 3 spanish 3 4",
        "turn 2 of 3: quechua 0 1 spanish 2 3",
        "turn 3 of 3: quechua 2 3 spanish 3 4",
      ]
    }
  })
}

test "a refused amendment isn't logged" {
  with_server(() => {
    publish_demo()
    expect send("rosa", "CREATE mono 2 4 sala") == "OK 2"
    since = checkpoint()
    for (person, line, reply) in [
      ("rosa", "SEAL mono r sala 2 3 sala 0 1", "ERR link"),
      ("rosa", "SEAL demo x quechua 0 1 quechua 2 3", "ERR link"),
      ("rosa", "UNSEAL demo x", "ERR missing"),
      ("rosa", "CLEAR demo witness anna", "ERR person"),
      ("rosa", "REVOKE demo witness ana", "ERR person"),
      ("ana", "CLEAR demo witness ana", "ERR denied"),
    ] {
      expect send(person, line) == reply
    }

    expect since.log_lines().is_empty()
  })
}

test "a clerk who hangs up before the reply is still logged" {
  with_server(() => {
    publish_demo()
    since = checkpoint()
    set_disk_fault(:slow(500ms))
    expect write_bytes("rosa", "CLEAR demo witness rosa\n", 100ms).bytes().is_empty()
    close("rosa")
    wait(5s)
    expect amendments_since(since) == ["amendment by rosa to version 2: CLEAR demo witness rosa"]
  })
}

test "no name can forge a line of the log, or is cut short in it" {
  (name, shown) = each(
    ("Ñusta", "Ñusta"),
    ("a\u{85}b", `a\xc2\x85b`),
    ("a\u{2028}b", `a\xe2\x80\xa8b`),
    ("a\u{202e}b", `a\xe2\x80\xaeb`),
    (`a\x0ab`, `a\x5cx0ab`),
    (`"`.repeat(128), `\x22`.repeat(128)),
  )
  with_server(() => {
    change_tokens("{name} 2 {token_of("new")}\n")
    expect send("new", "AUTH {token_of("new")}") == "OK {name} clerk"
    expect send("new", "CREATE {name} 2 4 {name}") == "OK 2"
    since = checkpoint()
    lines = ["SEAL @ @ @ 0 1 @ 2 3", "CLEAR @ @ @", "REVOKE @ @ @", "UNSEAL @ @"]
    for done, line in lines {
      expect send("new", line.replace("@", name)) == "OK {done + 1}"
    }

    expect amendments_since(since) == List.filled_by(4, done => {
      "amendment by @ to version {done + 1}: {lines[done]}".replace("@", "\"{shown}\"")
    })

    expect send("new", "SEAL @ @ @ 0 1 @ 2 3".replace("@", name)) == "OK 5"
    for (command, version) in [("EXTEND @ @ 1", 6), ("RECUT @ @ 6 1", 7)] {
      before = checkpoint()
      turn = "@ 0 1 @ 0 {version - 5}"
      expect send("new", "{command}\n{turn}".replace("@", name)) == "OK {version}"
      logged = ["amendment by @ to version {version}: {command}", "turn 1 of 1: {turn}"]
      expect amendments_since(before) == logged.map(line => line.replace("@", "\"{shown}\""))
    }
  })
}
