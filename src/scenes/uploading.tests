// Creating, uploading, publishing and listing recordings.
import server/scenarios { write_bytes }
import ../main { with_server }
import ./client { digest_of, put, send }
import ./hearings { publish, publish_hearing, publish_ondas, upload_hearing }
import ./people { restart_after_power_loss }

with scenarios

test "a recording is cut into pieces of one second, and survives a power failure" {
  with_server(() => {
    expect send("rosa", "CREATE audiencia-ñ 4 10 quechua spanish") == "OK 3"
    expect send("rosa", "CREATE even 4 8 quechua spanish") == "OK 2"
    restart_after_power_loss()
    expect send("rosa", "INFO audiencia-ñ") == "OK 0 draft 4 10 3 quechua spanish"
    expect send("rosa", "INFO other") == "ERR missing"
  })
}

test "CREATE can be repeated, but can't replace a recording" {
  with_server(() => {
    for _ in 0..2 {
      expect send("rosa", "CREATE h 4 10 quechua spanish") == "OK 3"
    }

    expect send("rosa", "CREATE h 4 11 quechua spanish") == "ERR exists"
    expect send("rosa", "CREATE h 4 10 spanish quechua") == "ERR exists"
  })
}

test "recordings are listed by name, 100 at a time, and drafts only to clerks" {
  with_server(() => {
    publish_hearing()
    for name in 100..200 { expect send("rosa", "CREATE {name} 4 10 quechua") == "OK 3" }
    page = send("rosa", "LIST")
    expect page.starts_with("OK 100\n100\n101\n") and page.ends_with("\n199")
    expect send("rosa", "LIST 198") == "OK 2\n199\nh"
    expect send("ana", "LIST") == "OK 1\nh"
    expect send("ana", "LIST h") == "OK 0"
  })
}

test "LIST may start after a name that no recording has, and names are compared as bytes" {
  with_server(() => {
    publish_ondas()
    expect send("rosa", "CREATE nueva 2 4 a b") == "OK 2"
    expect send("rosa", "LIST n") == "OK 2\nnueva\nondas"
    expect send("ana", "LIST n") == "OK 1\nondas"
    expect send("rosa", "LIST ñ") == "OK 0"
    expect send("rosa", "INFO Ondas") == "ERR missing"
  })
}

test "an upload resumes after a power failure, and can't be published until it's whole" {
  with_server(() => {
    expect send("rosa", "CREATE h 4 6 quechua spanish") == "OK 2"
    expect put("rosa", "h quechua 0", "AaBbCcDd") == "OK 0"
    expect put("rosa", "h quechua 1", "EeFf") == "OK 1"
    expect put("rosa", "h spanish 0", "KkLlMmNn") == "OK 0"
    restart_after_power_loss()

    expect send("rosa", "UPLOADED h") == "OK 2 1"
    expect send("rosa", "PUBLISH h") == "ERR incomplete"
    expect put("rosa", "h spanish 0", "KkLlMmNn") == "OK 0"
    expect send("rosa", "UPLOADED h") == "OK 2 1"
    expect put("rosa", "h spanish 1", "OoPp") == "OK 1"
    for _ in 0..2 { expect send("rosa", "PUBLISH h") == "OK published" }
  })
}

test "a recording can't be published while any one track lacks its last piece" {
  short = each("quechua", "spanish", "aymara")
  with_server(() => {
    expect send("rosa", "CREATE h 1 2 quechua spanish aymara") == "OK 2"
    for track in ["quechua", "spanish", "aymara"] {
      expect put("rosa", "h {track} 0", "Aa") == "OK 0"
      if track != short { expect put("rosa", "h {track} 1", "Bb") == "OK 1" }
    }

    expect send("rosa", "PUBLISH h") == "ERR incomplete"
    expect put("rosa", "h {short} 1", "Bb") == "OK 1"
    publish("h")
  })
}

test "a piece that doesn't fit its place or its digest is rejected" {
  with_server(() => {
    expect send("rosa", "CREATE h 4 6 quechua spanish") == "OK 2"
    expect put("rosa", "other quechua 0", "AaBbCcDd") == "ERR missing"
    expect put("rosa", "h aymara 0", "AaBbCcDd") == "ERR range"
    expect put("rosa", "h quechua 2", "AaBbCcDd") == "ERR range"
    expect put("rosa", "h quechua 1", "EeFf") == "ERR incomplete"
    expect put("rosa", "h quechua 0", "AaBbCcD") == "ERR size"
    expect put("rosa", "h quechua 0", "") == "ERR size"
    expect put("ana", "h quechua 0", "AaBbCcDd") == "ERR denied"

    damaged = "PUT h quechua 0 8 {digest_of("AaBbCcDd")}\nAaBbCcDx"
    expect write_bytes("rosa", damaged, 10s).bytes() == "ERR checksum\n"
    expect send("rosa", "UPLOADED h") == "OK 0 0"
  })
}

test "a PUT gets the first error that applies" {
  with_server(() => {
    publish_ondas()
    expect send("rosa", "CREATE nueva 2 4 a b") == "OK 2"
    for (place, bytes, error) in [
      ("ondas otra 9", "AaB", "published"),
      ("nueva otra 1", "AaB", "range"),
      ("nueva a 1", "AaB", "incomplete"),
      ("nueva a 0", "AaB", "size"),
      ("nueva a 0", "AaBb", "checksum"),
    ] {
      request = "PUT {place} {bytes.size} {digest_of("x")}\n{bytes}"
      expect write_bytes("rosa", request, 10s).bytes() == "ERR {error}\n"
    }

    expect send("rosa", "UPLOADED nueva") == "OK 0 0"
  })
}

test "a draft is hidden from interpreters, and published audio can't be replaced" {
  with_server(() => {
    upload_hearing()
    expect send("ana", "INFO h") == "ERR missing"
    for line in ["UPLOADED h", "PUBLISH h"] { expect send("ana", line) == "ERR denied" }

    publish("h")
    expect send("ana", "INFO h") == "OK 0 published 4 10 3 quechua spanish"
    expect put("rosa", "h quechua 0", "XxXxXxXx") == "ERR published"
  })
}
