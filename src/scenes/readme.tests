// Plays the session that README.md shows, so that it stays true.
import server/scenarios
import ../helpers/players { receive, send }
import ../helpers/replies { rows_in, without_rows }
import ../main { with_server }

const readme: [u8] = embed "../../README.md"

// Returns the indented block that begins with the greeting, without its indentation.
fn example() -> Text {
  block = readme.utf8()
      ?.split_text("\n\n")
      .first_where(it => it.starts_with("    Pick the Onset\n"))
    else panic("README.md has no example")
  block.lines().map(line => "{line.trim_prefix("    ")}\n").join("")
}

// Cuts a whole trace out of a reply, as README.md does.
fn as_shown(reply: Str) -> Text {
  if rows_in(reply).size != 300 { return reply }
  without_rows(reply).replace("bar):\n", "bar):\n[300 lines of samples are cut]\n")
}

test "README.md's example runs exactly as shown, from connecting to quit" with scenarios {
  shown = example()
  lines = shown.lines()
  with_server(() => {
    var played = as_shown(receive("ann"))
    for at in 1..lines.size {
      typed = "{lines[at]}\n"
      if lines[at - 1].starts_with(">") { played.add(typed + as_shown(send("ann", typed))) }
    }

    expect played == shown
    expect played.ends_with("quit\nGoodbye.\n")
  })
}
