// README.md's examples, which are its indented blocks that begin with a clerk's line.
import server/scenarios
import ../main { with_server }
import ./clerks { send }

with scenarios

const readme: [u8] = embed "../../README.md"

test "README.md's examples run as shown, in order, on an empty desk" {
  text = readme.utf8_lossy()
  examples = text.split_text("\n\n").filter(block => block.starts_with("    > "))
  expect not examples.is_empty()

  with_server(() => {
    for example in examples {
      shown = example.lines().map(line => line.trim_start())
      exchanges = shown.filter_map(line => line.strip_prefix("> ")).map(it => "> {it}\n{send(it)}")
      expect exchanges.join("\n") == shown.join("\n")
    }
  })
}
