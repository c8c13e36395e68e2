// Seals of many turns, and how EXTEND and RECUT revise them.
import server/scenarios { checkpoint, write_bytes }
import ../main { with_server }
import ./client { amendments_since, expect_hang_up, get, repair, send, with_turns }
import ./hearings { extend_child, publish_juicio, recut_turns }
import ./people { reconnect, restart_after_power_loss }

with scenarios

const juicio_tracks = ["quechua", "spanish", "sala"]
const juicio_as_recorded = ["AaBb CcDd EeFf GgHh", "IiJj KkLl MmNn OoPp", "QqRr SsTt UuVv WwXx"]
const juicio_without_child = ["..Bb CcDd ..Ff GgHh", "Ii.. KkLl Mm.. ..Pp", "..Rr SsTt UuVv WwXx"]

fn expect_to_hear(person: Str, tracks: [Str]) {
  for at, track in juicio_tracks {
    expect [0, 1, 2, 3].map(index => get(person, "juicio {track} {index}")).join(" ") == tracks[at]
  }
}

// Returns the reply to a REPAIR of each track.
fn repair_juicio(person: Str, held: [Str]) -> List<Text> {
  List.filled_by(juicio_tracks.size, at => {
    pieces = held[at].words().list()
    repair(person, "juicio {juicio_tracks[at]}", List.filled_by(4, index => (index, pieces[index])))
  })
}

test "a seal withholds every turn, and CLEAR, REVOKE and UNSEAL act on them all" {
  with_server(() => {
    publish_juicio()
    expect_to_hear("ana", juicio_as_recorded)
    expect_to_hear("rosa", juicio_without_child)

    expect send("rosa", "CLEAR juicio child rosa") == "OK 4"
    expect_to_hear("rosa", juicio_as_recorded)
    expect send("rosa", "REVOKE juicio child ana") == "OK 5"
    expect_to_hear("ana", juicio_without_child)
    expect send("rosa", "UNSEAL juicio child") == "OK 6"
    expect_to_hear("ana", juicio_as_recorded)
  })
}

test "an EXTEND or a SEAL of turns that the seal already has changes nothing" {
  with_server(() => {
    publish_juicio()
    expect send("rosa", extend_child) == "OK 3"
    expect send("rosa", "SEAL juicio child quechua 0 1 spanish 1 2") == "OK 3"
    expect send("rosa", "SEAL juicio child quechua 4 5 spanish 5 7") == "OK 3"
    expect send("rosa", "SEAL juicio child quechua 2 3 spanish 3 4") == "ERR exists"
    expect send("rosa", "ORDER juicio") == """
      OK 3 3
      child quechua 0 1 spanish 1 2 ana
      child sala 0 1 spanish 1 2 ana
      child quechua 4 5 spanish 5 7 ana
      """
  })
}

test "a refused EXTEND or RECUT gets the first error that applies, changes nothing and isn't logged" {
  (good, backward, too_long) =
    ("quechua 2 3 spanish 3 4", "quechua 6 7 spanish 5 6", "quechua 6 7 spanish 7 9")
  with_server(() => {
    publish_juicio()
    since = checkpoint()
    for (person, request, reply) in [
      ("rosa", with_turns("EXTEND juicio child", [good, backward]), "ERR link"),
      ("rosa", with_turns("EXTEND juicio child", [good, too_long]), "ERR range"),
      ("rosa", with_turns("EXTEND juicio child", [backward, too_long]), "ERR link"),
      ("rosa", with_turns("EXTEND juicio child", [too_long, backward]), "ERR range"),
      ("rosa", with_turns("EXTEND juicio nobody", [good]), "ERR missing"),
      ("rosa", with_turns("EXTEND juicio nobody", [backward]), "ERR missing"),
      ("rosa", with_turns("EXTEND other child", [good]), "ERR missing"),
      ("ana", with_turns("EXTEND juicio child", [good]), "ERR denied"),
      ("ana", with_turns("EXTEND other child", [backward]), "ERR denied"),
      ("rosa", with_turns("RECUT juicio child 3", [good, backward, too_long]), "ERR link"),
      ("rosa", with_turns("RECUT juicio child 3", [good, too_long, backward]), "ERR range"),
      ("rosa", with_turns("RECUT juicio child 2", [backward]), "ERR stale"),
      ("rosa", with_turns("RECUT juicio child 4", [good]), "ERR stale"),
      ("rosa", with_turns("RECUT juicio nobody 2", [backward]), "ERR missing"),
      ("rosa", with_turns("RECUT other child 2", [good]), "ERR missing"),
      ("ana", with_turns("RECUT juicio child 3", [good]), "ERR denied"),
      ("ana", with_turns("RECUT other child 2", [backward]), "ERR denied"),
    ] {
      expect send(person, request) == reply
      expect send(person, "INFO juicio") == "OK 3 published 2 8 4 quechua spanish sala"
    }

    expect_to_hear("rosa", juicio_without_child)
    expect_hang_up("rosa", "RECUT juicio child 3 0", "ERR bad")
    expect since.log_lines().is_empty()
  })
}

test "a RECUT has to name the current version, unless it changes nothing" {
  with_server(() => {
    publish_juicio()
    expect send("rosa", with_turns("RECUT juicio child 2", recut_turns)) == "ERR stale"
    for version in [3, 3, 4, 0, 99] {
      since = checkpoint()
      expect send("rosa", with_turns("RECUT juicio child {version}", recut_turns)) == "OK 4"
      expect amendments_since(since) == [
        "amendment by rosa to version 4: RECUT juicio child {version} 3",
        "turn 1 of 3: quechua 4 6 spanish 6 7",
        "turn 2 of 3: quechua 0 1 spanish 1 2",
        "turn 3 of 3: sala 0 1 spanish 1 2",
      ]
    }

    shuffled = [2, 0, 1, 0].map(at => recut_turns[at])
    for version in [3, 4] {
      expect send("rosa", with_turns("RECUT juicio child {version}", shuffled)) == "OK 4"
    }

    expect repair_juicio("rosa", juicio_without_child) == ["OK 4 1\n2", "OK 4 1\n2", "OK 4 0"]
    expect get("rosa", "juicio quechua 2") == "...." and get("rosa", "juicio spanish 2") == "MmNn"
    expect repair_juicio("ana", juicio_as_recorded) == ["OK 4 0", "OK 4 0", "OK 4 0"]
  })
}

test "a RECUT drops just the turns that it leaves out, and no other seal's" {
  sala = "sala 0 1 spanish 1 2"
  with_server(() => {
    publish_juicio()
    expect send("rosa", with_turns("RECUT juicio child 3", recut_turns)) == "OK 4"
    expect send("rosa", "SEAL juicio address quechua 5 6 spanish 7 8") == "OK 5"
    expect get("ana", "juicio quechua 2") == "Ee.."
    expect send("rosa", with_turns("RECUT juicio child 4", [sala])) == "ERR stale"
    expect send("rosa", "REVOKE juicio child ana") == "OK 6"
    restart_after_power_loss()
    expect_to_hear("ana", ["..Bb CcDd .... GgHh", "Ii.. KkLl MmNn ....", "..Rr SsTt UuVv WwXx"])

    expect send("rosa", with_turns("RECUT juicio child 6", [sala, sala])) == "OK 7"
    expect send("rosa", "ORDER juicio") == "OK 7 2\naddress quechua 5 6 spanish 7 8\nchild {sala}"
    expect_to_hear("ana", ["AaBb CcDd Ee.. GgHh", "Ii.. KkLl MmNn Oo..", "..Rr SsTt UuVv WwXx"])
  })
}

test "one seal can hold all 2,000 of an order's turns" {
  turns = List.filled_by(2_001, i => "a {i} {i + 1} b {i} {i + 1}")
  listed = turns.map(turn => turn[..])
  with_server(() => {
    expect send("rosa", "CREATE big 1 3000 a b") == "OK 3000"
    expect send("rosa", "SEAL big s a 0 1 b 0 1") == "OK 1"
    since = checkpoint()
    expect send("rosa", with_turns("EXTEND big s", listed[..2_000])) == "OK 2"
    expect amendments_since(since)[1..]
      == List.filled_by(2_000, i => "turn {i + 1} of 2000: {turns[i]}")

    expect send("rosa", with_turns("EXTEND big s", listed[2_000..])) == "ERR full"
    expect send("rosa", "SEAL big t {turns[2_000]}") == "ERR full"
    expect send("rosa", with_turns("RECUT big s 2", listed[1..])) == "OK 3"
    expect send("rosa", "ORDER big") == "OK 3 2000{turns[1..].map(turn => "\ns {turn}").join("")}"
  })
}

test "an EXTEND or a RECUT whose last turn never arrives changes nothing" {
  command = each("EXTEND juicio child", "RECUT juicio child 3")
  with_server(() => {
    publish_juicio()
    unfinished = "{command} 2\nquechua 2 3 spanish 3 4\nquechua 6 7 spanish 7 8"
    expect write_bytes("rosa", unfinished, 1s).bytes().is_empty()
    expect_to_hear("beto", juicio_without_child)
    reconnect()
    expect_to_hear("beto", juicio_without_child)
  })
}
