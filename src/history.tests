import ./samples {
  counter, dismissal, judgment, march, notice, removal, replacement, replayed, staff_removal, suit,
  ten_days, upload, withdrawal,
}

const uploaded =
  `{"date":"2026-03-01","type":"upload","uploader":"ann","pack":"art","name":"file","hash":"AA"}`

const noticed = `{"date":"2026-03-02","type":"notice","id":"N1","claimant":"Studio","files":["aa"]}`

fn read_back(fields: Str) -> Event { parse(`{"date":"2026-03-03",` + fields + "}") }

fn problem(lines: [Str]) -> Text {
  _ = report_on(march(1), ten_days(), lines.join("\n")) catch e { return "{e}" }
  "none"
}

test "each kind of event is read" {
  expect parse(uploaded) == upload(1, "ann", "art", "aa")
  expect parse(noticed) == notice(2, "N1", "aa")
  expect read_back(`"type":"counter_notice","notice":"N1","uploader":"ann","files":["aa","bB"]`)
    == counter(3, "N1", "ann", "aa bb")
  expect read_back(`"type":"withdrawal","notice":"N1","claimant":"Studio"`) == withdrawal(3, "N1")
  expect read_back(`"type":"suit","notice":"N1","files":["aa"]`) == suit(3, "N1", "aa")
  expect read_back(`"type":"judgment","notice":"N1"`) == judgment(3, "N1")
  expect read_back(`"type":"dismissal","notice":"N1"`) == dismissal(3, "N1")
  expect read_back(`"type":"removal","uploader":"ann","pack":"art","hash":"AA"`)
    == removal(3, "ann", "art", "aa")
  expect read_back(`"type":"staff_removal","pack":"art","name":"x"`)
    == staff_removal(3, "art", name: "x")
}

test "a notice that lists a file twice makes one claim" {
  twice = read_back(`"type":"notice","id":"N1","claimant":"Studio","files":["aa","AA"]`)
  expect replayed([twice]).claims == replayed([notice(3, "N1", "aa")]).claims
  expect replayed([twice, suit(4, "N1"), dismissal(5, "N1", "aa aa")]).ignored.is_empty()
}

test "a slip in the files never withdraws the whole notice" {
  files =
    each(`"file":["aa"]`, `"files":[]`, `"files":null`, `"files":"aa"`, `"files":["logo.png"]`)
  expect read_back(
    `"type":"withdrawal","notice":"N1","claimant":"Studio",` + files
  ) fails json.Error { .. }
}

test "a slip in a removal never empties the pack, or passes for the staff's" {
  kind = each(`"type":"removal","uploader":"ann"`, `"type":"staff_removal"`)
  slip = each(`"hash":null`, `"name":null`, `"hash":""`, `"files":["aa"]`, `"uploader":null`)
  expect read_back(kind + `,"pack":"art",` + slip) fails json.Error { .. }
  expect read_back(`"type":"removal","pack":"art"`) fails json.Error { .. }
  expect read_back(`"type":"removal","uploader":null,"pack":"art"`) fails json.Error { .. }
  expect read_back(`"type":"staff_removal","uploader":"ann","pack":"art"`) fails json.Error { .. }
}

test "only an upload may have replace, which is true or false" {
  sent = `"type":"upload","uploader":"ann","pack":"art","name":"file","hash":"aa","replace":`
  expect read_back(sent + "true") == replacement(3, "ann", "art", "aa")
  expect read_back(sent + "false") == upload(3, "ann", "art", "aa")
  for value in ["null", "1", "0", `"true"`, `""`, "[]", "\{}", `false,"replace":true`] {
    expect read_back(sent + value) fails json.Error { .. }
  }

  other = each(
    `"type":"notice","id":"N1","claimant":"Studio","files":["aa"]`,
    `"type":"counter_notice","notice":"N1","uploader":"ann","files":["aa"]`,
    `"type":"withdrawal","notice":"N1","claimant":"Studio"`,
    `"type":"suit","notice":"N1"`,
    `"type":"judgment","notice":"N1"`,
    `"type":"dismissal","notice":"N1"`,
    `"type":"removal","uploader":"ann","pack":"art"`,
    `"type":"staff_removal","pack":"art"`,
  )
  _ = read_back(other)
  expect read_back(other + `,"replace":` + each("true", "false", "null")) fails json.Error { .. }
}

test "a report covers its own day, and none after it" {
  history = "{uploaded}\r\n\r\n{noticed}\r\n"
  expect report_on(march(1), ten_days(), history).shown_packs.size == 1
  expect report_on(march(each(2, 31)), ten_days(), history).hidden_packs.size == 1
  expect report_on(march(9), ten_days(), "").date == march(9)
}

test "a report can be for the first or the last day of the calendar" {
  history = "{uploaded}\n{noticed}"
  expect report_on(samples.day("0000-01-01"), ten_days(), history).uploaders.is_empty()
  expect report_on(samples.day("9999-12-31"), ten_days(), history).hidden_packs.size == 1
}

test "a mistake is reported with its line, even after the report's day" {
  expect problem([uploaded, "", noticed, noticed]) == "line 4: there is already a notice N1"
  expect problem([noticed, uploaded])
    == "line 2: 2026-03-01 is out of order, since the history has reached 2026-03-02"
  expect problem([noticed, `{"date":"2026-03-03","type":"suit","notice":"N1","files":["aa","bb"]}`])
    == "line 2: notice N1 doesn't name the file bb"
  removed = `{"date":"2026-03-03","type":"staff_removal","pack":"art","hash":"a"}`
  expect problem([noticed, removed]) == "line 2: there is no pack art"
  expect problem([uploaded, removed])
    == "line 2: the hash a has 1 digit, but the history's first hash has 2"
  last_minute =
    `{"date":"9999-12-31","type":"counter_notice","notice":"N1","uploader":"ann","files":["aa"]}`
  expect problem([uploaded, noticed, last_minute])
    == "line 3: the waiting period would run past the year 9999"
  expect problem([uploaded.replace("AA", "logo")])
    == `line 1: "hash": must be a hash in hexadecimal digits`
  expect problem([uploaded, noticed.replace("files", "file")])
    == "line 2: file isn't allowed here. Did you mean files?"
  expect problem([uploaded.replace("ann", " ")]) == `line 1: "uploader": can't be blank`
}

test "a damaged history is read or refused, without a panic" (position: u16, new_byte: u8?) {
  var history = copy "{uploaded}\n{noticed}".bytes
  index = Int(position) % history.size
  if new_byte is some(byte) { history[index] = byte } else { history.truncate(index) }
  _ = report_on(march(1), ten_days(), history) catch e {
    expect 1 <= e.number <= history.split('\n').count()
    return
  }
}

test "a line break in place of a line's first byte moves the mistake to the next line" {
  expect problem([uploaded, "\n{noticed[1..]}"]).starts_with("line 3: ")
}

test "a file doesn't escape a claim by a hash of another length" {
  // These are the SHA-1 and the MD5 of the text "a". The MD5 begins with a zero.
  (sha1, md5) = ("86f7e437faa5a7fce15d1ddcb9eaeaea377667b8", "0cc175b9c0f1b6a831c399e269772661")
  expect problem([uploaded.replace("AA", sha1), noticed.replace("aa", md5)])
    == "line 2: the hash {md5} has 32 digits, but the history's first hash has 40"

  reuploaded = uploaded.replace("03-01", "03-03").replace("art", "fresh").replace("AA", md5[1..])
  expect problem([noticed.replace("aa", md5), reuploaded])
    == "line 2: the hash {md5[1..]} has 31 digits, but the history's first hash has 32"

  expect problem([noticed.replace(`"aa"`, `"aa","b"`)])
    == "line 1: the hash b has 1 digit, but the history's first hash has 2"
}
