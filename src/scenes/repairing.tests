// Which pieces REPAIR lists.
import server/scenarios
import ../main { with_server }
import ./client { digest_of, put, repair, send }
import ./hearings { publish, publish_hearing, publish_ondas, upload_hearing }

with scenarios

test "a returning caller is told to replace just the pieces that changed" {
  with_server(() => {
    publish_hearing()
    original = [(0, "KkLlMmNn"), (1, "OoPpQqRr"), (2, "SsTt")]
    expect repair("ana", "h spanish", original) == "OK 0 0"

    // The interpretation starts and ends exactly on the edges of piece 1.
    expect send("rosa", "SEAL h p quechua 0 2 spanish 4 8") == "OK 1"
    expect send("ana", "INFO h").starts_with("OK 1 published ")
    expect repair("ana", "h spanish", original) == "OK 1 1\n1"
    expect repair("ana", "h quechua", [(2, "IiJj"), (0, "AaBbCcDd")]) == "OK 1 1\n0"
    expect repair("ana", "h quechua", [(1, "EeFfGgHh")]) == "OK 1 0"

    // A seal inside what was already silent changes no bytes.
    silenced = [(0, "KkLlMmNn"), (1, "........"), (2, "SsTt")]
    expect send("rosa", "SEAL h q quechua 0 1 spanish 5 6") == "OK 2"
    expect repair("ana", "h spanish", silenced) == "OK 2 0"

    // Nor does someone else's clearance, or an order that goes back to what it was.
    expect send("rosa", "CLEAR h p beto") == "OK 3"
    expect repair("ana", "h spanish", silenced) == "OK 3 0"
    expect repair("beto", "h spanish", silenced) == "OK 3 1\n1"
    for name in ["p", "q"] { expect send("rosa", "UNSEAL h {name}").starts_with("OK") }
    expect repair("ana", "h spanish", original) == "OK 5 0"
  })
}

test "sealing samples that were already zero changes no piece" {
  with_server(() => {
    upload_hearing()
    expect put("rosa", "h quechua 0", "Aa\0\0\0\0Dd") == "OK 0"
    publish("h")
    expect send("rosa", "SEAL h p quechua 1 3 spanish 4 5") == "OK 1"
    expect repair("ana", "h quechua", [(0, "Aa....Dd")]) == "OK 1 0"
  })
}

test "REPAIR finds a piece that was cut short, and rejects what doesn't exist" {
  with_server(() => {
    upload_hearing()
    expect repair("ana", "h quechua", [(0, "AaBbCcDd")]) == "ERR missing"
    publish("h")
    expect repair("ana", "h quechua", [(0, "AaBbCcDd"), (1, "EeF")]) == "OK 0 1\n1"
    expect repair("ana", "h quechua", [(0, "AaBbCcDd"), (3, "")]) == "ERR range"
    expect repair("ana", "h aymara", []) == "ERR range"
    expect repair("ana", "h quechua", []) == "OK 0 0"
  })
}

test "REPAIR answers each line in the order that it came, and reads digests in either case" {
  (wrong, silence) = (digest_of("x"), digest_of("\0\0\0\0").upper_ascii())
  with_server(() => {
    publish_ondas()
    expect send("rosa", "SEAL ondas u voz 0 1 sala 6 8") == "OK 1"
    expect send("ana", "REPAIR ondas sala 4\n1 {wrong}\n2 {silence}\n0 {wrong}\n1 {wrong}")
      == "OK 1 3\n1\n0\n1"
  })
}
