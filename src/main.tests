// These tests run the real main on a simulated machine.
import server/scenarios { CommandResult, run_command, write_file }

const example_policy: [u8] = embed "../example/policy.json"
const example_history: [u8] = embed "../example/history.jsonl"

fn with_example(scene: fn()) {
  files = [("policy", example_policy), ("history", example_history)]
  scenarios.run(main, autostart: false, files: files, scene)
}

fn refusal(exit_code: u8, message: Str) -> CommandResult {
  CommandResult { exit_code, stderr: "takedowns: {message}\n" }
}

test "a pack comes back on the day that the report gave" with scenarios {
  with_example(() => {
    expect run_command("policy history --on 2026-03-17").stdout
      .contains("hd-art: returns on 2026-03-18")
    expect run_command("policy history --on 2026-03-18").stdout.contains("shown:\n  hd-art\n")
  })
}

test "without a history or a date, it reads standard input and reports on today" with scenarios {
  with_example(() => {
    upload =
      `{"date":"1970-01-01","type":"upload","uploader":"ann","pack":"art","name":"a","hash":"aa"}`
    text = run_command("policy", input: upload).stdout
    expect text.starts_with("As of {time.date(Clock.now())}\n") and text.contains("ann: clear")
  })
}

test "bad input prints no report" with scenarios {
  with_example(() => {
    expect run_command("policy", input: `{"date":"2026-03-01","type":"suit","notice":"N 7"}`)
      == refusal(1, "history: line 1: there is no notice N 7")
    expect run_command("policy missing") == refusal(2, `"missing": no such file or folder`)
    expect run_command("policy history --on 2026-02-30").exit_code == 2

    write_file("policy", `{"waiting_days":10,"counting":"calendar_days","strike_limit":0}`)
    expect run_command("policy history") == refusal(1, `policy: "strike_limit": must be at least 1`)
  })
}

test "the policy's optional fields are read, and a misspelled one is refused" with scenarios {
  with_example(() => {
    command = "policy history --on 2026-03-18"
    expect run_command(command).stdout.contains("ann: warned, 1 strike (N1)")

    required = `"waiting_days":10,"counting":"business_days","strike_limit":2`
    write_file("policy", "\{{required}," + `"restoration_removes_strike":true}`)
    expect run_command(command).stdout.contains("ann: clear")

    // Skipping it would cut the claimant's wait short.
    write_file("policy", "\{{required}," + `"holiday":["2026-03-09"]}`)
    expect run_command(command)
      == refusal(1, "policy: line 1: holiday isn't allowed here. Did you mean holidays?")
  })
}

test "a policy may list a holiday twice" with scenarios {
  with_example(() => {
    expected = run_command("policy history --on 2026-03-10")
    required = `"waiting_days":10,"counting":"business_days","strike_limit":2`
    write_file("policy", "\{{required}," + `"holidays":["2026-03-09","2026-03-09"]}`)
    expect run_command("policy history --on 2026-03-10") == expected
  })
}
