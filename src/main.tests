// Runs the real main on a simulated machine, for the tests in command_tests/.
import server/scenarios { CommandResult, run_command, write_file }

const example_policy: [u8] = embed "../example/policy.json"
const example_history: [u8] = embed "../example/history.jsonl"

pub fn with_example(scene: fn()) {
  files = [("policy", example_policy), ("history", example_history)]
  scenarios.run(main, autostart: false, files: files, scene)
}

pub fn refusal(exit_code: u8, message: Str) -> CommandResult {
  CommandResult { exit_code, stderr: "takedowns: {message}\n" }
}

// Writes a policy with any `more` members, as JSON. Without them, a counter notice on March 4 ends
// its claim on March 19.
pub fn policy_with(more: [Str], strike_limit: Int = 2) -> Text {
  required = `"waiting_days":10,"counting":"business_days","strike_limit":` + "{strike_limit}"
  "\{" + required + more.map(member => ",{member}").join("") + "}"
}

pub fn expect_outcome(lines: [Text], options: Str, policy: Str, expected: CommandResult) {
  with_example(() => {
    write_file("policy", policy)
    expect run_command("policy {options}", input: lines.join("")) == expected
  })
}

pub fn expect_report(lines: [Text], options: Str, expected: Str, policy: Str = policy_with([])) {
  expect_outcome(lines, options, policy, CommandResult { exit_code: 0, stdout: "{expected}\n" })
}

// The report would have been for March 4.
pub fn expect_refusal(lines: [Text], message: Str, policy: Str = policy_with([])) {
  expect_outcome(lines, "--on 2026-03-04", policy, refusal(1, message))
}
