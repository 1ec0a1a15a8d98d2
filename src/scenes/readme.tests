// Plays the session that README.md shows.
import server/scenarios { day, move_clock }
import ./helpers { send, with_options }

with scenarios

const readme: [u8] = embed "../../README.md"

// Each line that's typed after a >, and the reply that's shown under it.
fn session() -> List<(Text, Text)> {
  text = readme.utf8_lossy()
  text.split_text("\n    > ").list()[1..].map(exchange => {
    lines = exchange.cut_text("\n\n").0.lines()
    (Text(lines[0]), lines[1..].map(line => line.trim_prefix("    ")).join("\n"))
  })
}

test "README.md's session runs as shown on any day" {
  days_later = each(-60, 0, 31, 3_650)
  expect not session().is_empty()
  with_options(["--threshold", "1"], () => {
    move_clock(day * days_later)
    for (line, reply) in session() { expect send("staff", line) == reply }
  })
}
