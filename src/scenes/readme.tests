// Types README.md's examples into the console.
import server/scenarios { wait }
import /src/main { send, with_server }

with scenarios

const readme: [u8] = embed "../../README.md"

// Each line that's typed under a heading, with the reply that's shown below it.
fn exchanges(section: Str) -> List<(Text, Text)> {
  lines = section.lines()
  var found = List<(Text, Text)>()
  for at, line in lines {
    if line.strip_prefix("    > ") is some(typed) { found.push((typed, lines[at + 1].trim())) }
  }

  found
}

test "each of README.md's examples runs as shown on a new console, at any pace" {
  text = readme.utf8_lossy()
  examples = text.split_text("\n## ")
    .map(section => exchanges(section))
    .filter(found => not found.is_empty())
  expect examples.size == 2

  (example, pause) = (examples[each(0..examples.size)], each(0s, 5s))
  with_server(() => {
    for (typed, reply) in example {
      expect send("reader", typed) == reply
      wait(pause)
    }
  })
}
