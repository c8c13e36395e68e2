// Crashes and disk faults. `simulate` runs a test many times, with a crash, a power loss, a full
// disk or a failed sync at each write in turn.
import server/scenarios { set_disk_fault, write_bytes }
import ../main { with_server }
import ./client { get, put, repair, send, with_turns }
import ./hearings { publish, publish_hearing, upload_hearing }
import ./people { open_desk, reconnect, restart_after_power_loss }

with scenarios

test "whatever fails, both halves of a passage are sealed or neither, and a confirmed seal is kept" {
  with_server(() => {
    publish_hearing()
    reply = simulate(() => send("rosa", "SEAL h p quechua 8 9 spanish 9 10"))

    reconnect()
    heard = (get("ana", "h quechua 2"), get("ana", "h spanish 2"))
    expect heard == ("..Jj", "Ss..") or (heard == ("IiJj", "SsTt") and reply != "OK 1")
  })
}

test "whatever fails, an EXTEND or a RECUT happens whole or not at all, and a confirmed one is kept" {
  (command, kept) = each(("EXTEND h p", "p quechua 0 2 spanish 4 5 beto\n"), ("RECUT h p 2", ""))
  before = "OK 2 1\np quechua 0 2 spanish 4 5 beto"
  after = "OK 3 {2 + kept.count("\n")}\n{kept}"
    + "p quechua 1 3 spanish 4 6 beto\np quechua 8 9 spanish 9 10 beto"
  with_server(() => {
    publish_hearing()
    expect send("rosa", "SEAL h p quechua 0 2 spanish 4 5") == "OK 1"
    expect send("rosa", "CLEAR h p beto") == "OK 2"
    request = with_turns(command, ["quechua 1 3 spanish 4 6", "quechua 8 9 spanish 9 10"])
    reply = simulate(() => send("rosa", request))

    reconnect()
    order = send("rosa", "ORDER h")
    expect order == after or (order == before and reply != "OK 3")
    expect send("rosa", request) == "OK 3"
    expect send("rosa", "ORDER h") == after
  })
}

test "whatever fails, a piece and its fingerprint change together, and a confirmed piece is kept" {
  with_server(() => {
    upload_hearing()
    reply = simulate(() => put("rosa", "h quechua 2", "XxYy"))

    reconnect()
    publish("h")
    heard = get("ana", "h quechua 2")
    expect heard == "XxYy" or (heard == "IiJj" and reply != "OK 2")
    expect repair("ana", "h quechua", [(2, heard)]) == "OK 0 0"
  })
}

test "a seal that can't be saved isn't confirmed, and can be sent again" {
  with_server(() => {
    publish_hearing()
    set_disk_fault(:full)
    expect send("rosa", "SEAL h p quechua 8 9 spanish 9 10") == "ERR down"
    expect get("ana", "h quechua 2") == "IiJj"

    set_disk_fault(:ok)
    reconnect()
    expect send("rosa", "SEAL h p quechua 8 9 spanish 9 10") == "OK 1"
    expect get("ana", "h quechua 2") == "..Jj"
  })
}

test "an UNSEAL that failed can't come back after a crash and undo a later SEAL" {
  with_server(() => {
    publish_hearing()
    expect send("rosa", "SEAL h p quechua 8 9 spanish 9 10") == "OK 1"
    open_desk("desk")
    reply = simulate(() => {
      _ = send("rosa", "UNSEAL h p")
      send("desk", "SEAL h p quechua 8 9 spanish 9 10")
    })

    restart_after_power_loss()
    if reply.starts_with("OK ") { expect get("ana", "h quechua 2") == "..Jj" }
  })
}

// A clerk takes either answer to mean that the first one was saved.
test "a repeated amendment isn't answered until the first one is on the disk" {
  (line, answer) = each(
    ("SEAL h q quechua 0 1 spanish 0 1", "OK 3\n"),
    ("EXTEND h p 1\nquechua 0 1 spanish 0 1", "OK 3\n"),
    ("RECUT h p 2 1\nquechua 0 1 spanish 0 1", "OK 3\n"),
    ("REVOKE h p ana", "ERR person\n"),
  )
  with_server(() => {
    publish_hearing()
    expect send("rosa", "SEAL h p quechua 8 9 spanish 9 10") == "OK 1"
    expect send("rosa", "CLEAR h p ana") == "OK 2"
    open_desk("desk")

    set_disk_fault(:slow(3s))
    for connection in ["rosa", "desk"] {
      expect write_bytes(connection, "{line}\n", 1s).bytes().is_empty()
    }

    expect write_bytes("desk", "", 30s).bytes() == answer
  })
}
