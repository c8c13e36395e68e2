// Callers who act at the same time.
import tasks
import server/scenarios { write_bytes, write_bytes_until }
import ../main { with_server }
import ./client { digest_of, get, send }
import ./hearings { publish, publish_hearing, publish_ondas, upload }
import ./people { send_at_once }

with scenarios

// ## Clerks against each other

test "seals that are made at once are all kept, and only one of them gets a contested name" {
  with_server(() => {
    expect send("rosa", "CREATE h 4 10 quechua spanish") == "OK 3"
    replies = send_at_once([
      "SEAL h p quechua 0 5 spanish 5 6",
      "SEAL h p quechua 1 5 spanish 5 6",
      "SEAL h q quechua 2 5 spanish 5 6",
    ])
    expect replies.sorted() == ["ERR exists", "OK 1", "OK 2"]
    expect send("rosa", "ORDER h").starts_with("OK 2 2\n")
  })
}

test "of clerks who revise a seal at once, none drops a turn that they haven't seen" {
  requests = [
    "EXTEND h p 1\nquechua 1 2 spanish 1 2",
    "RECUT h p 1 1\nquechua 2 3 spanish 2 3",
    "RECUT h p 1 1\nquechua 3 4 spanish 3 4",
  ]
  with_server(() => {
    expect send("rosa", "CREATE h 4 10 quechua spanish") == "OK 3"
    expect send("rosa", "SEAL h p quechua 0 1 spanish 0 1") == "OK 1"
    replies = send_at_once(requests)
    (version, starts) = match replies.join(", ") {
      "OK 2, ERR stale, ERR stale" => (2, [0, 1])
      "OK 3, OK 2, ERR stale" => (3, [1, 2])
      "OK 3, ERR stale, OK 2" => (3, [1, 3])
      else => panic("no order of the three gives {replies}")
    }

    lines = starts.map(at => "\np quechua {at} {at + 1} spanish {at} {at + 1}")
    expect send("rosa", "ORDER h") == "OK {version} 2{lines.join("")}"
  })
}

test "of clerks who uncover words at once under one version, only the first does" {
  requests = ["UNSEAL ondas p 2", "UNSEAL ondas q 2", "CLEAR ondas q ana 2"]
  with_server(() => {
    publish_ondas()
    expect send("rosa", "SEAL ondas p voz 0 1 sala 0 1") == "OK 1"
    expect send("rosa", "SEAL ondas q voz 6 8 sala 6 8") == "OK 2"
    replies = send_at_once(requests)
    expect replies.join(", ") is "OK 3, ERR stale, ERR stale" | "ERR stale, OK 3, ERR missing"
      | "ERR stale, ERR stale, OK 3"
  })
}

// ## Fetching during an amendment

test "a caller who fetches during a seal gets one order or the other, and then only the new one" {
  with_server(() => {
    publish_hearing()
    (during, after) = simulate(
      only: [],
      () => tasks.all(
        () => send("ana", "GET h spanish 2"),
        () => {
          expect send("rosa", "SEAL h p quechua 1 5 spanish 9 10") == "OK 1"
          get("beto", "h spanish 2")
        },
      ),
    )
    expect during == "OK 0 4 {digest_of("SsTt")}\nSsTt"
      or during == "OK 1 4 {digest_of("Ss\0\0")}\nSs\0\0"
    expect after == "Ss.."
  })
}

test "what's withheld before and after a RECUT isn't sent during it" {
  with_server(() => {
    publish_hearing()
    expect send("rosa", "SEAL h p quechua 0 2 spanish 4 5") == "OK 1"
    (heard, reply) = simulate(
      only: [],
      () => tasks.all(
        () => List.filled_by(3, _ => get("ana", "h quechua 0")),
        () => send("rosa", "RECUT h p 1 2\nquechua 2 3 spanish 4 5\nquechua 1 2 spanish 4 5"),
      ),
    )
    expect reply == "OK 2"
    expect heard.all(piece => piece is "....CcDd" | "Aa....Dd")
    expect get("ana", "h quechua 0") == "Aa....Dd"
  })
}

test "requests that were queued before a seal are silenced if they're answered after it" {
  with_server(() => {
    speech = "Ab".repeat(48_000)
    upload("h", rate: 48_000, tracks: [("quechua", speech), ("spanish", speech)])
    publish("h")

    // Ana doesn't read yet, so the server is stuck partway through her first piece.
    early = write_bytes_until("ana", "GET h quechua 0\n".repeat(8), 0s, _ => true).bytes()
    expect send("rosa", "SEAL h p quechua 0 48000 spanish 0 1") == "OK 1"
    replies = concat([early, write_bytes("ana", "", 10s).bytes()]).utf8_lossy()
    expect replies.count("OK 0 96000 ") == 1 and replies.count("OK 1 96000 ") == 7
    expect replies.count("Ab") == 48_000
  })
}
