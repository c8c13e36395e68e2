// What amendments do to an order, and when the version that they name makes them stale.
import server/scenarios { checkpoint }
import ../main { with_server }
import ./client { amendments_since, digest_of, peaks, send, with_turns }
import ./hearings { listen, publish, publish_hearing, publish_ondas, upload_hearing }
import ./people { change_tokens, restart_after_power_loss, roles, sign_in, tokens_file }

with scenarios

test "a clerk seals, clears, revokes and unseals, and each change is a new version" {
  with_server(() => {
    publish_hearing()
    expect send("rosa", "ORDER h") == "OK 0 0"
    expect send("rosa", "SEAL h witness quechua 1 3 spanish 3 6") == "OK 1"
    expect send("rosa", "SEAL h address spanish 6 8 quechua 6 10") == "OK 2"
    expect send("rosa", "CLEAR h witness beto") == "OK 3"
    expect send("rosa", "CLEAR h witness ana") == "OK 4"
    restart_after_power_loss()
    expect send("rosa", "ORDER h")
      == "OK 4 2\naddress spanish 6 8 quechua 6 10\nwitness quechua 1 3 spanish 3 6 ana beto"

    expect send("rosa", "REVOKE h witness ana") == "OK 5"
    expect send("rosa", "UNSEAL h address") == "OK 6"
    expect send("rosa", "ORDER h") == "OK 6 1\nwitness quechua 1 3 spanish 3 6 beto"
  })
}

test "an amendment that's repeated or rejected leaves the order as it was" {
  with_server(() => {
    publish_hearing()
    expect send("rosa", "SEAL h p quechua 1 3 spanish 3 6") == "OK 1"
    expect send("rosa", "CLEAR h p ana") == "OK 2"
    for (line, reply) in [
      ("SEAL h p quechua 1 3 spanish 3 6", "OK 2"),
      ("CLEAR h p ana", "OK 2"),
      ("SEAL h p quechua 1 2 spanish 3 6", "ERR exists"),
      ("SEAL other q quechua 1 3 spanish 3 6", "ERR missing"),
      ("SEAL h q quechua 1 11 spanish 3 6", "ERR range"),
      ("SEAL h q quechua 1 3 spanish 3 11", "ERR range"),
      ("SEAL h q quechua 1 3 aymara 3 6", "ERR range"),
      ("SEAL h q quechua 1 3 quechua 3 6", "ERR link"),
      ("SEAL h q quechua 1 3 spanish 0 6", "ERR link"),
      ("UNSEAL h q", "ERR missing"),
      ("CLEAR h q ana", "ERR missing"),
      ("CLEAR h p anna", "ERR person"),
      ("REVOKE h q ana", "ERR missing"),
      ("REVOKE h p anna", "ERR person"),
    ] {
      expect send("rosa", line) == reply
    }

    for line in [
      "SEAL h q quechua 1 3 spanish 3 6",
      "UNSEAL h p",
      "CLEAR h p beto",
      "REVOKE h p ana",
      "ORDER h",
    ] {
      expect send("beto", line) == "ERR denied"
    }

    expect send("rosa", "ORDER h") == "OK 2 1\np quechua 1 3 spanish 3 6 ana"
  })
}

test "a seal on a draft lasts through the rest of the upload, and through repeated requests" {
  with_server(() => {
    expect send("rosa", "CREATE h 4 10 quechua spanish") == "OK 3"
    expect send("rosa", "SEAL h p quechua 1 5 spanish 6 10") == "OK 1"
    expect send("rosa", "CLEAR h p beto") == "OK 2"
    upload_hearing()
    publish_hearing()  // This sends the CREATE and each PUT again.
    expect send("rosa", "CREATE h 4 10 quechua spanish") == "OK 3"
    publish("h")

    expect send("rosa", "ORDER h") == "OK 2 1\np quechua 1 5 spanish 6 10 beto"
    expect listen("ana", "quechua") == "Aa...... ..FfGgHh IiJj"
    expect listen("ana", "spanish") == "KkLlMmNn OoPp.... ...."
  })
}

test "ORDER sorts by passage, then by the spoken start as a number, and then by bytes" {
  with_server(() => {
    expect send("rosa", "CREATE h 4 200 a b") == "OK 50"
    expect send("rosa", "SEAL h p! a 0 1 b 0 1") == "OK 1"
    expect send("rosa", "SEAL h p a 10 11 b 10 11") == "OK 2"
    turns = ["b 9 10 a 9 10", "a 9 20 b 9 10", "a 9 100 b 9 10", "a 009 20 b 9 10"]
    expect send("rosa", with_turns("EXTEND h p", turns)) == "OK 3"
    expect send("rosa", "ORDER h") == """
      OK 3 5
      p a 9 100 b 9 10
      p a 9 20 b 9 10
      p b 9 10 a 9 10
      p a 10 11 b 10 11
      p! a 0 1 b 0 1
      """
  })
}

test "lifting a seal forgets who was cleared for it" {
  with_server(() => {
    publish_ondas()
    expect send("rosa", "SEAL ondas u voz 0 1 sala 6 8") == "OK 1"
    expect send("rosa", "CLEAR ondas u ana 1") == "OK 2"
    expect peaks("ana", "ondas sala 6 2 1") == "OK 2 1; -256 256"

    expect send("rosa", "UNSEAL ondas u 2") == "OK 3"
    expect send("rosa", "SEAL ondas u voz 0 1 sala 6 8") == "OK 4"
    expect send("rosa", "ORDER ondas") == "OK 4 1\nu voz 0 1 sala 6 8"
    expect peaks("ana", "ondas sala 6 2 1") == "OK 4 1; 0 0"
  })
}

// ## Versions

// Rosa lifts the seal `t`, and Luz seals other words under that name, which makes version 3.
fn lift_and_seal_again() {
  change_tokens(tokens_file(roles + [("luz", 2)]))
  sign_in("luz")
  publish_ondas()
  expect send("rosa", "SEAL ondas t voz 0 1 sala 0 1") == "OK 1"
  expect send("rosa", "UNSEAL ondas t 0") == "ERR stale"
  expect send("rosa", "UNSEAL ondas t 1") == "OK 2"
  expect send("rosa", "UNSEAL ondas t 1") == "ERR missing"
  expect send("luz", "SEAL ondas t voz 6 8 sala 6 8") == "OK 3"
}

test "an UNSEAL that's repeated with its version doesn't lift a colleague's new seal" {
  with_server(() => {
    lift_and_seal_again()
    expect send("rosa", "UNSEAL ondas t 1") == "ERR stale"
    expect peaks("ana", "ondas sala 4 3 2") == "OK 3 2; -6 0; 0 0"
  })
}

test "a CLEAR that's repeated with its version doesn't undo a colleague's REVOKE" {
  with_server(() => {
    lift_and_seal_again()
    since = checkpoint()
    for _ in 0..2 { expect send("rosa", "CLEAR ondas t ana 3") == "OK 4" }
    expect send("luz", "REVOKE ondas t ana") == "OK 5"
    for version in [3, 6] {
      expect send("rosa", "CLEAR ondas t ana {version}") == "ERR stale"
    }

    expect send("rosa", "CLEAR ondas t nadie 3") == "ERR person"
    expect send("ana", "UNSEAL ondas t 5") == "ERR denied"
    expect send("ana", "GET ondas voz 2") == "OK 5 4 {digest_of("\0\0\0\0")}\n\0\0\0\0"
    expect amendments_since(since) == [
      "amendment by rosa to version 4: CLEAR ondas t ana 3",
      "amendment by rosa to version 4: CLEAR ondas t ana 3",
      "amendment by luz to version 5: REVOKE ondas t ana",
    ]

    expect send("rosa", "CLEAR ondas t ana") == "OK 6"
    expect send("rosa", "UNSEAL ondas t") == "OK 7"
    expect peaks("ana", "ondas sala 4 3 2") == "OK 7 2; -6 256; -256 -256"
  })
}
