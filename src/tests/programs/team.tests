// What `team` publishes, and what it says when it can't.
import server/scenarios { CommandResult, host, kill }
import ../helpers { token }
import ./machines {
  few_functions, publish, release, run_team, with_programs, with_token_known, write_sample,
}

with scenarios

test "the team makes up firmware and publishes it" {
  with_programs(() => { expect release(1) != release(2) })
}

test "the team is told why an image wasn't published" {
  with_programs(() => {
    (with_token, image, map, message) = each(
      ("guess", "abc", "base 0", "the server refused: the token is wrong"),
      (token, "", "base 0", "the image is empty"),
      (
        token,
        "abc",
        "base 0\nabs32 0",
        "line 2 of the map: this is empty, or isn't inside the image",
      ),
    )
    host("desk").write_file("image", image)
    host("desk").write_file("map", map)
    expect publish(with_token) == CommandResult { exit_code: 1, stderr: "error: {message}\n" }
  })
}

// ## Tokens

fn bad_token(problem: Str) -> CommandResult {
  CommandResult { exit_code: 2, stderr: "error: TOKEN: it has {problem}\n" }
}

test "the team is told what's wrong with a token that can't be sent, even with no server" {
  with_programs(() => {
    write_sample(1, few_functions)
    kill()
    expect publish("correct horse battery staple") == bad_token("white space")
    expect publish("x".repeat(801)) == bad_token("over 800 bytes")
  })
}

test "the team is told if TOKEN is unset or empty" {
  with_programs(() => {
    write_sample(1, few_functions)
    expect run_team("{each("", "TOKEN= ")}publish image map --server server:8090")
      == CommandResult { exit_code: 2, stderr: "error: TOKEN: it isn't set\n" }
  })
}

test "a token of 800 letters publishes" {
  with_token_known("x".repeat(800), () => {
    write_sample(1, few_functions)
    expect publish("x".repeat(800)).exit_code == 0
  })
}

test "any token is either understood by the server, or refused with the reason" (ending: Text) {
  with_programs(() => {
    write_sample(1, few_functions)

    // No variable can hold a NUL.
    guess = each("x", "x".repeat(799), "é".repeat(400), "x".repeat(900))
      + each("", " ", "\t", "\n", "\r")
      + ending.replace("\0", "")
    expected = if guess.char_list().any(char => char.is_space()) {
      bad_token("white space")
    } else if guess.size > 800 {
      bad_token("over 800 bytes")
    } else {
      CommandResult { exit_code: 1, stderr: "error: the server refused: the token is wrong\n" }
    }

    expect publish(guess) == expected
  })
}
