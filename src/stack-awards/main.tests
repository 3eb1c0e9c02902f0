// These tests run the real main on a simulated machine.
import server/scenarios { CommandResult, run_command, start_command }

const maya: [u8] = embed "../../examples/maya.json"

fn with_tool(scene: fn()) {
  scenarios.run(main, autostart: false, files: [("maya.json", maya.utf8_lossy())], scene)
}

fn file_with(fields: Str) -> Text {
  `{"need":100,"costs":[{"category":"tuition","amount":100}],` + fields + `}`
}

fn refusal(exit_code: u8, message: Str) -> CommandResult {
  CommandResult { exit_code, stderr: "stack-awards: {message}\n" }
}

test "a file and standard input give the same report, and a warning isn't a failure"
    with scenarios {
  with_tool(() => {
    result = run_command("maya.json")
    expect result.exit_code == 0 and result.stderr == ""
    expect result.stdout.starts_with("Total aid: $15,500.00 toward a need of $18,000.00\n")
    expect result.stdout.ends_with(
      "WARNING: Athletic is mandatory, and it leaves the student $2,500.00 worse off.\n"
    )
    expect run_command("", input: maya.utf8_lossy()) == result
  })
}

test "--json gives the whole result" with scenarios {
  input = file_with(
    `"awards":[{"name":"A","amount":90}],` + `"added":[{"name":"B","amount":20.5,"mandatory":true}]`
  )
  reason = `"reason":{"type":"need","room":79.50,"least":90.00}`
  expected = [
    `{"total":20.50,"payments":[{"award":"B","category":"tuition","amount":20.50}],`,
    `"shortfalls":[{"award":"A","amount":90.00,"paid":0.00,`,
    reason,
    `}],`,
    `"additions":[{"award":"B","paid":20.50,`,
    `"losses":[{"award":"A","before":90.00,"after":0.00,"lost":90.00,`,
    reason,
    `}],"gains":[],`,
    `"total_before":90.00,"total_after":20.50,"net_change":-69.50,`,
    `"warning":"B is mandatory, and it leaves the student $69.50 worse off."}]}`,
  ].join("")
  with_tool(() => {
    expect run_command("--json", input: input)
      == CommandResult { stdout: json.pretty(expected) + "\n" }
  })
}

test "a mandatory award that can't be paid exits with 1" with scenarios {
  input = file_with(`"awards":[{"name":"A","amount":101,"mandatory":true}]`)
  why = "it can't pay less than $101.00, and only $100.00 is left of the need"
  with_tool(() => {
    expect run_command("", input: input)
      == refusal(1, "no package is permitted: A is mandatory, but {why}")
  })
}

table BadAward  | terms: Str                    | message: Str {
  negative      | `"amount":-1`                 | `"awards[0].amount": can't be negative`
  part_cent     | `"amount":0.001`              | `"awards[0].amount": must have at most 2 digits after the point`
  misspelled    | `"amount":1,"exclude":["B"]`  | `"awards[0]": line 1: exclude isn't allowed here. Did you mean excludes?`
  unknown_rival | `"amount":1,"excludes":["B"]` | `"A" excludes "B", which isn't one of the student's awards`
}

test "a bad file exits with 2, and says what's wrong" with scenarios {
  with_tool(() => {
    expect run_command("x") == refusal(2, `"x": no such file or folder`)
    for bad in BadAward.all {
      input = file_with(`"awards":[{"name":"A",` + bad.terms + `}]`)
      expect run_command("", input: input) == refusal(2, bad.message)
    }
  })
}

test "a reader that goes away ends the tool with 141" with scenarios {
  with_tool(() => {
    process = start_command("maya.json")
    process.close_output()
    expect process.wait_for_exit(1m) == 141
  })
}

// Changes one byte of a valid file, or cuts it short there.
test "a damaged file gets an answer or a refusal" (position: u16, new_byte: u8?) with scenarios {
  var input = copy maya
  index = Int(position) % input.size
  if new_byte is some(byte) { input[index] = byte } else { input.truncate(index) }
  with_tool(() => {
    scenarios.write_file("damaged.json", input)
    result = run_command("damaged.json")
    expect result.exit_code <= 2 and result.stdout.is_empty() == (result.exit_code != 0)
  })
}
