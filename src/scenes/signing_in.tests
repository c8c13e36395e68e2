// Who is let in, and in which role.
import server/scenarios
import ../main { with_server }
import ./client { digest_of, expect_hang_up, send }
import ./hearings { publish_demo }
import ./people { authenticate, change_tokens, roles, token_of, tokens_file }

with scenarios

test "nothing is run without a valid token" {
  first_line = each("INFO h", "AUTH", "AUTH ", "AUTH rosa", "AUTH {token_of("nadie")}")
  with_server(() => {
    expect_hang_up("stranger", "{first_line}\nCREATE h 4 10 quechua", "ERR token")
    expect send("rosa", "INFO h") == "ERR missing"
  })
}

test "an interpreter can't make a clerk's requests" {
  with_server(() => {
    expect send("second", "AUTH {token_of("ana")}") == "OK ana interpreter"
    expect send("ana", "CREATE h 4 10 quechua") == "ERR denied"
    expect send("rosa", "INFO h") == "ERR missing"
  })
}

test "only the role 2 makes a clerk, and only the role 1 an interpreter" {
  role = each(0, 1, 2, 3, 4, 1 << 30)
  with_server(() => {
    change_tokens(tokens_file(roles + [("ciro", role)]))
    if role is not 1 | 2 {
      return expect_hang_up("ciro", "AUTH {token_of("ciro")}", "ERR token")
    }

    expect send("ciro", "AUTH {token_of("ciro")}")
      == if role == 2 { "OK ciro clerk" } else { "OK ciro interpreter" }
    expect send("ciro", "CREATE h 4 10 quechua") == if role == 2 { "OK 3" } else { "ERR denied" }
  })
}

test "the role 0 shuts someone out, and their clearance is there when they come back" {
  with_server(() => {
    publish_demo()
    expect send("rosa", "CLEAR demo witness ana") == "OK 2"
    change_tokens(tokens_file([("rosa", 2), ("ana", 0)]))
    expect_hang_up("ana", "INFO demo", "ERR token")
    expect authenticate("ana") == "ERR token"
    expect send("rosa", "CLEAR demo witness ana") == "ERR person"

    change_tokens(tokens_file([("rosa", 2), ("ana", 3)]))
    expect authenticate("ana") == "ERR token"

    change_tokens(tokens_file([("rosa", 2), ("ana", 1)]))
    expect authenticate("ana") == "OK ana interpreter"
    expect send("ana", "GET demo spanish 1") == "OK 2 4 {digest_of("GgHh")}\nGgHh"
  })
}

test "a line with a role other than 1 or 2 is as good as no line" {
  (first, second) = (each(0, 1, 2, 3, 1 << 30), each(0, 1, 2, 3))
  lines = [("first", first), ("second", second)]
  counted = [first, second].filter(role => role is 1 | 2)
  with_server(() => {
    publish_demo()
    expect send("rosa", "CLEAR demo witness ana") == "OK 2"
    change_tokens(
      tokens_file([("rosa", 2)])
        + lines.map(((label, role)) => "ana {role} {token_of(label)}\n").join("")
    )

    for (label, role) in lines {
      expect send(label, "AUTH {token_of(label)}") == match role {
        1 | 2 => if counted.has(1) { "OK ana interpreter" } else { "OK ana clerk" }
        else => "ERR token"
      }
    }

    expect send("rosa", "CLEAR demo witness ana")
      == if counted.is_empty() { "ERR person" } else { "OK 2" }
    expect send("rosa", "REVOKE demo witness ana") == "OK 3"
  })
}

test "a clerk's name may be any word" {
  name = each("Ñusta", "r.quispe@poder-judicial", "sala:3/a", "x".repeat(128))
  with_server(() => {
    change_tokens("{name} 2 {token_of("new")}\n")
    expect send("new", "AUTH {token_of("new")}") == "OK {name} clerk"
  })
}

test "a name that's listed in both roles is an interpreter" {
  with_server(() => {
    change_tokens(tokens_file(roles) + "ana 2 another-0123456789abcdef\n")
    expect send("ana", "CREATE h 4 10 quechua") == "ERR denied"
    expect send("second", "AUTH another-0123456789abcdef") == "OK ana interpreter"
  })
}

test "a token in another role doesn't get a clerk's powers from its owner's name" {
  role = each(0, 3)
  with_server(() => {
    change_tokens(tokens_file(roles) + "rosa {role} another-0123456789abcdef\n")
    expect_hang_up("second", "AUTH another-0123456789abcdef\nCREATE h 4 11 quechua", "ERR token")
    expect send("rosa", "CREATE h 4 10 quechua") == "OK 3"
  })
}
