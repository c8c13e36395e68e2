// What GET sends, and what it silences.
import server/scenarios
import ../main { with_server }
import ./client { digest_of, get, repair, send }
import ./hearings { listen, publish, publish_demo, publish_hearing, upload, upload_hearing }
import ./people { restart_after_power_loss }

with scenarios

test "a recording that has no seals is delivered as it was uploaded, once it's published" {
  with_server(() => {
    upload_hearing()
    for person in ["ana", "rosa"] { expect get(person, "h quechua 0") == "ERR missing" }

    publish("h")
    expect listen("ana", "quechua") == "AaBbCcDd EeFfGgHh IiJj"
    expect listen("ana", "spanish") == "KkLlMmNn OoPpQqRr SsTt"
    expect send("ana", "GET h spanish 2") == "OK 0 4 {digest_of("SsTt")}\nSsTt"
    for place in ["h quechua 3", "h aymara 0", "h quechua 9223372036854775807"] {
      expect get("ana", place) == "ERR range"
    }
  })
}

test "a passage and its interpretation are silenced for everyone who isn't cleared" {
  with_server(() => {
    upload_hearing()
    expect send("rosa", "SEAL h p quechua 1 5 spanish 6 10") == "OK 1"
    expect send("rosa", "CLEAR h p beto") == "OK 2"
    publish("h")
    for person in ["ana", "rosa"] {
      expect listen(person, "quechua") == "Aa...... ..FfGgHh IiJj"
      expect listen(person, "spanish") == "KkLlMmNn OoPp.... ...."
    }

    expect listen("beto", "quechua") == "AaBbCcDd EeFfGgHh IiJj"
    expect listen("beto", "spanish") == "KkLlMmNn OoPpQqRr SsTt"

    expect send("rosa", "REVOKE h p beto") == "OK 3"
    expect listen("beto", "spanish") == "KkLlMmNn OoPp.... ...."
    expect send("rosa", "UNSEAL h p") == "OK 4"
    expect listen("ana", "spanish") == "KkLlMmNn OoPpQqRr SsTt"
  })
}

test "where seals overlap, being cleared for one doesn't uncover the other" {
  with_server(() => {
    publish_hearing()
    expect send("rosa", "SEAL h wide quechua 0 6 spanish 2 8") == "OK 1"
    expect send("rosa", "SEAL h narrow spanish 3 4 quechua 4 5") == "OK 2"
    expect send("rosa", "CLEAR h wide ana") == "OK 3"
    expect send("rosa", "CLEAR h narrow beto") == "OK 4"
    expect listen("ana", "quechua") == "AaBbCcDd ..FfGgHh IiJj"
    expect listen("ana", "spanish") == "KkLlMm.. OoPpQqRr SsTt"
    expect listen("beto", "quechua") == "........ ....GgHh IiJj"
    expect listen("beto", "spanish") == "KkLl.... ........ SsTt"
  })
}

test "a recording with one track is sealed on that track, even if it was stored earlier" {
  with_server(() => {
    publish_demo()
    upload("mono", rate: 2, tracks: [("sala", "AaBbCcDd")])
    publish("mono")
    restart_after_power_loss()

    expect send("rosa", "SEAL mono p sala 0 1 sala 2 3") == "OK 1"
    expect get("ana", "mono sala 0") == "..Bb" and get("ana", "mono sala 1") == "..Dd"

    expect send("rosa", "SEAL mono q sala 3 4 sala 3 4") == "OK 2"
    expect repair("ana", "mono sala", [(0, "..Bb"), (1, "..Dd")]) == "OK 2 1\n1"
    expect get("ana", "mono sala 1") == "...."

    expect send("rosa", "SEAL mono r sala 2 3 sala 0 1") == "ERR link"
    expect send("rosa", "SEAL demo x quechua 0 1 quechua 2 3") == "ERR link"

    expect send("rosa", "SEAL mono overlapping sala 0 2 sala 1 3") == "OK 3"
    expect get("ana", "mono sala 0") == "...."
  })
}

test "each recording has its own audio and order, even where the names in them are the same" {
  with_server(() => {
    publish_hearing()
    upload("g", rate: 2, tracks: [("quechua", "UuVvWwXx"), ("spanish", "UuVvWwXx")])
    publish("g")
    expect send("rosa", "SEAL h p quechua 0 1 spanish 4 5") == "OK 1"
    expect send("rosa", "SEAL g p quechua 1 2 spanish 3 4") == "OK 1"
    expect send("rosa", "CLEAR g p ana") == "OK 2"
    for (person, place, held, heard, repairs) in [
      ("ana", "h quechua", "AaBbCcDd", "..BbCcDd", "OK 1 1\n0"),
      ("ana", "g quechua", "UuVv", "UuVv", "OK 2 0"),
      ("beto", "g quechua", "UuVv", "Uu..", "OK 2 1\n0"),
    ] {
      expect get(person, "{place} 0") == heard
      expect repair(person, place, [(0, held)]) == repairs
    }

    expect send("rosa", "UNSEAL g p") == "OK 3"
    expect get("beto", "g spanish 1") == "WwXx"
    expect get("beto", "h spanish 1") == "..PpQqRr"
  })
}
