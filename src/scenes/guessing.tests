// Someone who isn't cleared can't tell from any reply what the sealed words are.
import server/scenarios
import ../main { with_server }
import ./client { get, peaks, put, repair, send }
import ./hearings { listen, publish, publish_hearing, upload_hearing }

with scenarios

test "a right guess at sealed words gets the same answer as a wrong one" {
  with_server(() => {
    publish_hearing()
    expect send("rosa", "SEAL h p quechua 1 2 spanish 4 5") == "OK 1"
    for guess in ["AaBbCcDd", "AaXxCcDd"] {
      expect repair("ana", "h quechua", [(0, guess)]) == "OK 1 1\n0"
    }
  })
}

const possible_words = ["Bb", "Xx", "\0\0"]

test "whatever the sealed words are, someone who isn't cleared gets the same replies" {
  (words, person) = (each(possible_words), each("ana", "rosa"))
  with_server(() => {
    upload_hearing()
    expect put("rosa", "h quechua 0", "Aa{words}CcDd") == "OK 0"
    expect put("rosa", "h spanish 2", "{words}{words}") == "OK 2"
    expect send("rosa", "SEAL h p quechua 1 2 spanish 8 10") == "OK 1"
    expect send("rosa", "CLEAR h p beto") == "OK 2"
    publish("h")

    // Nothing that Beto was given may be kept for the next caller.
    expect get("beto", "h quechua 0") == "Aa{words}CcDd".replace("\0", ".")
    expect repair("beto", "h spanish", [(2, "{words}{words}")]) == "OK 2 0"
    expect peaks("beto", "h quechua 0 1 3").starts_with("OK 2 3; ")

    expect send(person, "LIST") == "OK 1\nh"
    expect send(person, "INFO h") == "OK 2 published 4 10 3 quechua spanish"
    expect listen(person, "quechua") == "Aa..CcDd EeFfGgHh IiJj"
    expect listen(person, "spanish") == "KkLlMmNn OoPpQqRr ...."
    expect peaks(person, "h quechua 0 1 3") == "OK 2 3; 24897 24897; 0 0; 25411 25411"
    expect peaks(person, "h spanish 7 2 2") == "OK 2 2; 0 29266; 0 0"
    for guess in possible_words {
      expect repair(person, "h quechua", [(0, "Aa{guess}CcDd")])
        == if guess == "\0\0" { "OK 2 0" } else { "OK 2 1\n0" }
      expect repair(person, "h spanish", [(2, "{guess}{guess}")])
        == if guess == "\0\0" { "OK 2 0" } else { "OK 2 1\n2" }
      expect put(person, "h quechua 0", "Aa{guess}CcDd")
        == if person == "rosa" { "ERR published" } else { "ERR denied" }
    }
  })
}
