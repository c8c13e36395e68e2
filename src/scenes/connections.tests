// How lines are read, and what ends a connection.
import server/scenarios { write_bytes }
import ../main { with_server }
import ./client { digest_of, expect_hang_up, send }
import ./hearings { publish_ondas }
import ./people { reconnect, token_of }

with scenarios

test "a malformed line closes the connection, and the lines after it aren't run" {
  line = each(
    "HELLO",
    "",
    "INFO",
    "INFO  h",
    "CREATE h 4 10",
    "CREATE h 0 10 quechua",
    "CREATE h 192001 10 quechua",
    "CREATE h 4 0 quechua",
    "CREATE h 4 -1 quechua",
    "CREATE h 4 99999999999999999999 quechua",
    "CREATE h 4 10 quechua quechua",
    "CREATE h 4 10 a b c d e f g h i j k l m n o p q",
    "PUT h quechua 0 384001 {digest_of("")}",
    "PUT h quechua 0 2 abcd",
    "PUT h quechua 0 2 {"g".repeat(64)}",
    "SEAL h p quechua 1 3",
    "SEAL h p quechua 1 1099511627777 spanish 4 5",
    "SEAL h p quechua 1 3 spanish 1099511627777 1099511627778",
    "SEAL h p quechua 3 3 spanish 4 5",
    "SEAL h p quechua 1 3 spanish 5 4",
    "EXTEND h p",
    "EXTEND h p 0",
    "EXTEND h p -1",
    "EXTEND h p 1",
    "EXTEND h p 2001{"\nquechua 1 3 spanish 4 5".repeat(2_001)}",
    "EXTEND h p 2\nquechua 1 3 spanish 4 5\nquechua 3 3 spanish 4 5",
    "EXTEND h p 1\nquechua 1 3 spanish 4 5 ana",
    "EXTEND h p 1\nquechua 1 {"0".repeat(5_000)}3 spanish 4 5",
    "RECUT h p 1\nquechua 1 3 spanish 4 5",
    "RECUT h p -1 1\nquechua 1 3 spanish 4 5",
    "RECUT h p 1 1",
    "RECUT h p 1 2001{"\nquechua 1 3 spanish 4 5".repeat(2_001)}",
    "UNSEAL ondas t x",
    "UNSEAL ondas t 5 5",
    "CLEAR ondas t ana -1",
    "CLEAR ondas t ana 5 5",
    "REVOKE ondas t ana 5",
    "REPAIR h quechua 3601",
    "REPAIR h quechua 1",
    "PEAKS ondas voz 0 1 0",
    "PEAKS ondas voz 0 1 3601",
    "PEAKS nada voz 0 0 1",
    "PEAKS ondas voz -1 1 1",
    "PEAKS ondas voz 0 1",
    "PEAKS ondas voz 0 1 1 1",
    "INFO {"h".repeat(129)}",
    "INFO {"h".repeat(5_000)}",
  )
  with_server(() => {
    expect_hang_up("rosa", "{line}\nCREATE h 4 10 quechua", "ERR bad")
    reconnect()
    expect send("rosa", "INFO h") == "ERR missing"
  })
}

test "a line that isn't UTF-8 is malformed" {
  with_server(() => {
    reply = write_bytes("rosa", concat(["CREATE ", [0xf1], " 4 10 quechua\n"]), 10s)
    expect reply.bytes() == "ERR bad\n"
    expect reply.is_closed()
  })
}

test "a line may end with a carriage return too, though its reply doesn't" {
  with_server(() => {
    publish_ondas()
    expect write_bytes("ana", "INFO ondas\r\n", 10s).bytes() == "OK 0 published 3 8 3 voz sala\n"
  })
}

test "a second AUTH is malformed, and so is a command in small letters" {
  line = each("AUTH {token_of("rosa")}", "info ondas")
  with_server(() => expect_hang_up("ana", line, "ERR bad"))
}

test "a first line that's too long is malformed" {
  with_server(() => expect_hang_up("stranger", "AUTH {"x".repeat(5_000)}", "ERR bad"))
}

test "a connection is closed after a minute's silence in a request, or five between requests" {
  unfinished = each(
    "INF",
    "REPAIR h quechua 2\n",
    "EXTEND h p 2\nquechua 1 3 spanish 4 5\n",
    "PUT h quechua 0 8 {digest_of("")}\n",
  )
  with_server(() => {
    expect not write_bytes("rosa", unfinished, 55s).is_closed()
    expect write_bytes("rosa", "", 10s).is_closed()
    expect not write_bytes("ana", "", 220s).is_closed()
    expect write_bytes("ana", "", 30s).is_closed()
  })
}
