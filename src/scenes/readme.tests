// Keeps README.md's examples true.

import server/scenarios { run_command, write_file }
import ./tool { example, with_tool }

const readme: [u8] = embed "../../README.md"
const later: [u8] = embed "../../example/later.json"

// The indented blocks, without their indent, and with each continued line joined.
fn examples() -> List<Text> {
  text = (readme.utf8() else never).replace("\\\n", "")
  blocks = text.split_text("\n\n").filter(paragraph => paragraph.starts_with("    "))
  blocks.map(block => block.lines().map(line => line.trim_prefix("    ")).join("\n"))
}

test "README.md's commands run in their order, and print what it shows" with scenarios {
  with_tool(() => {
    write_file("example/book.json", example)
    write_file("example/later.json", later)
    var printed = ""
    for block in examples() {
      commands = block.lines().filter_map(line => line.strip_prefix("out/final-bill "))
      if commands.is_empty() { expect printed.contains(block) }
      for command in commands {
        result = run_command(command)
        expect result.exit_code == 0
        printed = result.stdout
      }
    }
  })
}
