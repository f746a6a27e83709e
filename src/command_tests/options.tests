// The command's options, how it reads its files, and how it prints names.
import time
import server/scenarios { CommandResult, run_command, write_file }
import ../main { expect_report, policy_with, refusal, with_example }
import ./lines { judgment, notice, upload, withdrawal }

test "without a history or a date, it reads standard input and reports on today" with scenarios {
  with_example(() => {
    uploaded =
      `{"date":"1970-01-01","type":"upload","uploader":"ann","pack":"art","name":"a","hash":"aa"}`
    text = run_command("policy", input: uploaded).stdout
    expect text.starts_with("As of {time.date(Clock.now())}\n") and text.contains("ann: clear")
  })
}

test "the policy's optional fields are read, and a misspelled one is refused" with scenarios {
  with_example(() => {
    command = "policy history --on 2026-03-18"
    expect run_command(command).stdout.contains("ann: warned, 1 strike (N1)")

    write_file("policy", policy_with([`"restoration_removes_strike":true`]))
    expect run_command(command).stdout.contains("ann: clear")

    // Skipping it would cut the claimant's wait short.
    write_file("policy", policy_with([`"holiday":["2026-03-09"]`]))
    expect run_command(command)
      == refusal(1, "policy: line 1: holiday isn't allowed here. Did you mean holidays?")
  })
}

test "a policy may list a holiday twice" with scenarios {
  with_example(() => {
    expected = run_command("policy history --on 2026-03-10")
    write_file("policy", policy_with([`"holidays":["2026-03-09","2026-03-09"]`]))
    expect run_command("policy history --on 2026-03-10") == expected
  })
}

test "a name's stray spaces are shown" with scenarios {
  lines = [
    upload("03-02", "ann", "art", "aa", " title.png"),
    upload("03-02", "ann ", "art ", "bb"),
    upload("03-02", "Ann", "fan art", "cc"),
    notice("03-03", "N1 ", "Moth Games ", ["aa"]),
    upload("03-04", "ann", " mix"),
    withdrawal("03-05", "N1 ", "Moth Games"),
  ]
  expected = """
    As of 2026-03-05

    Hidden files:
      aa: no return date
        notice "N1 " from "Moth Games ": unanswered
        in art as " title.png"
        in " mix" as title.png

    Hidden packs:
      art: no return date (holds aa)
      " mix": no return date (holds aa)

    Packs that may be shown:
      "art "
      fan art

    Uploaders:
      Ann: clear
      ann: warned, 1 strike ("N1 ")
      "ann ": clear

    Replies with no effect:
      2026-03-05 withdrawal on "N1 " for aa: the sender isn't the notice's claimant
    """
  expect_report(lines, "--on 2026-03-05", expected)
}

test "a history file may have CR LF, blank lines, no last line end and either case" with scenarios {
  lines = [
    notice("03-02", "N1", "Moth", ["AA", "aa"]),
    notice("03-02", "N2", "Reed", ["aa", "bb"]),
    upload("03-03", "ann", "art", "aA", "title.png"),
    upload("03-03", "bob", "music", "bb", "theme.ogg"),
    judgment("03-04", "N2"),
    withdrawal("03-05", "N2", "Reed"),
  ]
  expected = """
    As of 2026-03-05

    Hidden files:
      aa: no return date
        notice N1 from Moth: unanswered
        in art as title.png

    Hidden packs:
      art: no return date (holds aa)

    Packs that may be shown:
      music

    Uploaders:
      ann: warned, 1 strike (N1)
      bob: clear

    Replies with no effect: none
    """
  with_example(() => {
    write_file("policy", policy_with([]))
    write_file("history", "\r\n" + lines.map(each => each.trim_end()).join("\r\n \r\n"))
    expect run_command("policy history --on 2026-03-05") == CommandResult { stdout: "{expected}\n" }
  })
}
