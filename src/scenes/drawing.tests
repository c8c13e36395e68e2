// The waveforms that PEAKS gives.
import server/scenarios
import ../main { with_server }
import ./client { digest_of, peaks, send, with_turns }
import ./hearings { publish, publish_juicio, publish_ondas, recut_turns, upload_ondas }
import ./people { restart_after_power_loss }

with scenarios

test "anyone gets a waveform, once the recording is published" {
  person = each("rosa", "ana")
  with_server(() => {
    upload_ondas()
    for view in ["voz 0 3 3", "otra 8 4 1"] {
      expect peaks(person, "ondas {view}") == "ERR missing"
    }

    publish("ondas")
    expect peaks(person, "ondas voz 0 3 3") == "OK 0 3; -3 10; 0 0; -32768 32767"
  })
}

test "a column may run from one piece into the next, and is cut short at the track's end" {
  with_server(() => {
    publish_ondas()
    expect peaks("ana", "ondas sala 2 2 2") == "OK 0 2; -4 3; -6 -5"
    expect peaks("ana", "ondas sala 1 3 3600") == "OK 0 3; -4 3; -6 256; -256 -256"
    expect peaks("ana", "ondas sala 0 1 2") == "OK 0 2; 1 1; 2 2"
    expect peaks("ana", "ondas voz 7 1 5") == "OK 0 1; 32767 32767"
  })
}

test "a PEAKS that's out of range leaves the connection open" {
  with_server(() => {
    publish_ondas()
    for view in [
      "voz 8 1 1",
      "voz 0 4 1",
      "otra 0 1 1",
      "voz 9223372036854775807 3 3600",
      "voz 0 9223372036854775807 3600",
    ] {
      expect peaks("ana", "ondas {view}") == "ERR range"
    }

    expect peaks("ana", "nada otra 8 4 1") == "ERR missing"
    expect send("ana", "INFO ondas") == "OK 0 published 3 8 3 voz sala"
  })
}

test "a waveform is drawn after a restart, and leaves the recording as it was" {
  with_server(() => {
    publish_juicio()
    expect send("rosa", with_turns("RECUT juicio child 3", recut_turns)) == "OK 4"
    expect send("rosa", "SEAL juicio address quechua 5 6 spanish 7 8") == "OK 5"
    expect send("rosa", "REVOKE juicio child ana") == "OK 6"
    expect send("rosa", "RECUT juicio child 6 1\nsala 0 1 spanish 1 2") == "OK 7"
    restart_after_power_loss()

    expect peaks("ana", "juicio quechua 0 2 2") == "OK 7 2; 24897 25154; 25411 25668"
    expect send("ana", "GET juicio quechua 0") == "OK 7 4 {digest_of("AaBb")}\nAaBb"
  })
}

test "a sample that's withheld from the caller counts as 0 in their waveform" {
  with_server(() => {
    publish_ondas()
    expect send("rosa", "SEAL ondas p sala 2 4 voz 6 7") == "OK 1"
    expect send("rosa", "CLEAR ondas p beto") == "OK 2"
    for person in ["ana", "rosa"] {
      expect peaks(person, "ondas sala 1 1 4") == "OK 2 4; 2 2; 0 0; 0 0; -5 -5"
      expect peaks(person, "ondas sala 0 3 3") == "OK 2 3; 0 2; -6 0; -256 256"
      expect peaks(person, "ondas voz 5 3 1") == "OK 2 1; 0 32767"
    }

    expect peaks("beto", "ondas sala 0 3 3") == "OK 2 3; 1 3; -6 -4; -256 256"
    expect send("rosa", "REVOKE ondas p beto") == "OK 3"
    expect peaks("beto", "ondas sala 2 2 1") == "OK 3 1; 0 0"
    expect send("rosa", "UNSEAL ondas p") == "OK 4"
    expect peaks("ana", "ondas sala 2 2 1") == "OK 4 1; -4 3"
  })
}
