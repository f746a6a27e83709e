// What the command refuses, and what it says then.
import json
import random
import server/scenarios { run_command, write_file }
import ../main { expect_outcome, expect_refusal, policy_with, refusal, with_example }
import ./lines { judgment, line, notice, removal, staff_removal, upload }

test "bad input prints no report" with scenarios {
  with_example(() => {
    expect run_command("policy", input: `{"date":"2026-03-01","type":"suit","notice":"N 7"}`)
      == refusal(1, "history: line 1: there is no notice N 7")
    expect run_command("policy missing") == refusal(2, `"missing": no such file or folder`)
    expect run_command("policy history --on 2026-02-30").exit_code == 2

    write_file("policy", `{"waiting_days":10,"counting":"calendar_days","strike_limit":0}`)
    expect run_command("policy history") == refusal(1, `policy: "strike_limit": must be at least 1`)
  })
}

test "a history with no events is refused" with scenarios {
  expect_refusal([each("", "\n  \n")], "history: there are no events")
}

type Blank = space | tab | line_feed | carriage_return

fn spelled(blanks: [Blank]) -> Text {
  characters = blanks.map(blank => match blank {
    :space => " "
    :tab => "\t"
    :line_feed => "\n"
    :carriage_return => "\r"
  })

  characters.join("")
}

test "a report is printed just if the history has an event, even one after its day" (
  before: List<Blank>,
  after: List<Blank>,
  has_event: Bool,
  is_piped: Bool,
  as_json: Bool,
) with scenarios {
  event = if has_event { upload("03-02", "ann", "art") } else { "" }
  text = spelled(before) + event + spelled(after)
  command = "policy --on 2026-03-01" + if as_json { " --json" } else { "" }
  with_example(() => {
    write_file("history", text)
    outcome = if is_piped {
      run_command(command, input: text)
    } else {
      run_command("{command} history")
    }

    if has_event {
      expect outcome.exit_code == 0 and outcome.stdout.contains("2026-03-01")
    } else {
      expect outcome == refusal(1, "history: there are no events")
    }
  })
}

test "a removal from an unknown pack is a mistake, even after the report's day" with scenarios {
  lines = [upload("03-02", "ann", "art"), removal("03-05", "ann", "Art", "aa")]
  expect_refusal(lines, "history: line 2: there is no pack Art")
}

test "a null hash in a removal is a mistake" with scenarios {
  lines = [
    upload("03-02", "ann", "art"),
    upload("03-02", "ann", "art", "bb", "map.png"),
    line("03-03", "removal", `"uploader":"ann","pack":"art","hash":null`),
  ]
  expect_refusal(lines, `history: line 3: "hash": is null`)
}

test "a replace of null is a mistake, even after the report's day" with scenarios {
  lines = [
    upload("03-02", "ann", "art", "aa", "title.png"),
    line(
      "03-05",
      "upload",
      `"uploader":"ann","pack":"art","name":"title.png","hash":"bb","replace":null`,
    ),
  ]
  expect_refusal(lines, `history: line 2: "replace": is null`)
}

test "a removal can't have replace" with scenarios {
  lines = [
    upload("03-02", "ann", "art", "aa", "title.png"),
    upload("03-02", "ann", "art", "bb", "map.png"),
    line("03-03", "removal", `"uploader":"ann","pack":"art","name":"title.png","replace":true`),
  ]
  expect_refusal(lines, `history: line 3: the name "replace" at column 88 isn't allowed here`)
}

test "a refusal names the field that is repeated or unknown" with scenarios {
  uploaded = upload("03-02", "ann", "art")
  twice = line("03-03", "notice", `"type":"notice","id":"N1","claimant":"Moth","files":["aa"]`)
  commented = uploaded.replace("}", `,"comment":"redrawn"}`)
  expect_refusal([uploaded, twice], `history: line 2: "type": appears twice`)
  expect_refusal([commented], `history: line 1: the name "comment" at column 99 isn't allowed here`)

  policy = "\{\n" + `"waiting_days":10,"comment":"","counting":"calendar_days"}`
  expect_refusal(
    [uploaded],
    `policy: line 2: the name "comment" at column 19 isn't allowed here`,
    policy,
  )
}

// The policy's members, and then those of each kind of event.
const objects: List<Text> = [
  "'waiting_days':10 'counting':'calendar_days' 'holidays':[] 'strike_limit':2",
  "'type':'upload' 'uploader':'ann' 'pack':'art' 'name':'a' 'hash':'aa' 'replace':true",
  "'type':'notice' 'id':'N1' 'claimant':'Moth' 'files':['aa']",
  "'type':'counter_notice' 'notice':'N1' 'uploader':'ann' 'files':['aa']",
  "'type':'withdrawal' 'notice':'N1' 'claimant':'Moth' 'files':['aa']",
  "'type':'suit' 'notice':'N1' 'files':['aa']",
  "'type':'judgment' 'notice':'N1' 'files':['aa']",
  "'type':'dismissal' 'notice':'N1' 'files':['aa']",
  "'type':'removal' 'uploader':'ann' 'pack':'art' 'hash':'aa' 'name':'a'",
  "'type':'staff_removal' 'pack':'art' 'hash':'aa' 'name':'a'",
]

const odd_names: List<Text> = [
  "comment", "upload", "typ", "Hash", "holiday", "", "*", "a b", "a.b", "é", "a\"b", "a\nb",
]

test "any field too many is named, wherever it stands" (seed: u64) with scenarios {
  var rng = random.new(seed)
  with_example(() => {
    // The policy comes last, since a bad one stops the history from being read.
    for at, object in reverse objects {
      is_policy = at == 0
      var members = object.words().map(member => member.replace("'", `"`))
      if not is_policy { members.push(`"date":"2026-03-02"`) }

      // It's one of the object's own fields, another object's, or nobody's.
      other = objects[rng.below(objects.size)].words().map(member => member.replace("'", `"`))
      extra = match rng.below(3) {
        0 => members[rng.below(members.size)]
        1 => other[rng.below(other.size)]
        else => json.quote(odd_names[rng.below(odd_names.size)]) + ":1"
      }

      members.push(extra)
      rng.shuffle(edit members)

      text = "\{" + members.join(",") + "}"
      if is_policy { write_file("policy", text) }
      outcome = run_command("policy", input: "\n" + text)
      expect outcome.exit_code == 1 and outcome.stdout == ""
      expect outcome.stderr.starts_with(
        if is_policy { "takedowns: policy: " } else { "takedowns: history: line 2: " }
      )

      // A near miss is named without quotes.
      quoted = extra.cut(':').0
      expect outcome.stderr.contains(quoted)
        or outcome.stderr.contains(": {quoted.trim_chars(`"`)} isn't allowed here. Did you mean ")
    }
  })
}

test "a removal's hash of another length is a mistake, even after the report's day" with scenarios {
  lines = [
    upload("03-02", "ann", "art"),
    notice("03-03", "N1", "Moth", ["aa"]),
    staff_removal("03-09", "art", "aaaa"),
  ]
  message = "history: line 3: the hash aaaa has 4 digits, but the history's first hash has 2"
  expect_refusal(lines, message)
}

test "a judgment can't list another notice's file" with scenarios {
  lines = [
    upload("03-02", "ann", "art"),
    notice("03-03", "N1", "Moth", ["aa"]),
    notice("03-03", "N2", "Reed", ["bb"]),
    judgment("03-04", "N1", ["aa", "bb"]),
  ]
  expect_refusal(lines, "history: line 4: notice N1 doesn't name the file bb")
}

test "a history file that is missing is named" with scenarios {
  expect_outcome(
    [],
    "missing.jsonl --on 2026-03-04",
    policy_with([]),
    refusal(2, `"missing.jsonl": no such file or folder`),
  )
}
