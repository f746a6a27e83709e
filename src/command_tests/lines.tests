// Writes a history's lines, one function for each kind of event. A day such as "03-02" is in 2026.
// Everything is plain text, so that a test can write what the library's types would refuse or mend.
import json

// `members` is the rest of the line as JSON. Tests use this directly only for a malformed line.
pub fn line(day: Str, kind: Str, members: Str) -> Text {
  "\{\"date\":\"2026-{day}\",\"type\":\"{kind}\",{members}}\n"
}

fn member(key: Str, value: Str) -> Text { "{json.quote(key)}:{json.quote(value)}" }

// These two begin with a comma, and are empty for a value that's left out.
fn optional(key: Str, value: Str?) -> Text { value.map(given => ",{member(key, given)}") else "" }

fn listing(files: List<Text>?) -> Text {
  files.map(given => `,"files":` + json.encode(given)) else ""
}

pub fn upload(
  day: Str,
  uploader: Str,
  pack: Str,
  hash: Str = "aa",
  name: Str = "title.png",
  replace: Bool? = none,
) -> Text {
  members = [
    member("uploader", uploader),
    member("pack", pack),
    member("name", name),
    member("hash", hash),
  ]
  line(day, "upload", members.join(",") + (replace.map(given => ",\"replace\":{given}") else ""))
}

pub fn notice(day: Str, id: Str, claimant: Str, files: List<Text>) -> Text {
  line(day, "notice", "{member("id", id)},{member("claimant", claimant)}{listing(files)}")
}

pub fn counter_notice(day: Str, id: Str, uploader: Str, files: List<Text>) -> Text {
  members = "{member("notice", id)},{member("uploader", uploader)}{listing(files)}"
  line(day, "counter_notice", members)
}

pub fn withdrawal(day: Str, id: Str, claimant: Str, files: List<Text>? = none) -> Text {
  line(day, "withdrawal", "{member("notice", id)},{member("claimant", claimant)}{listing(files)}")
}

pub fn suit(day: Str, id: Str, files: List<Text>? = none) -> Text {
  line(day, "suit", member("notice", id) + listing(files))
}

pub fn judgment(day: Str, id: Str, files: List<Text>? = none) -> Text {
  line(day, "judgment", member("notice", id) + listing(files))
}

pub fn dismissal(day: Str, id: Str, files: List<Text>? = none) -> Text {
  line(day, "dismissal", member("notice", id) + listing(files))
}

pub fn removal(day: Str, uploader: Str, pack: Str, hash: Str? = none, name: Str? = none) -> Text {
  line(day, "removal", "{member("uploader", uploader)},{matching(pack, hash, name)}")
}

pub fn staff_removal(day: Str, pack: Str, hash: Str? = none, name: Str? = none) -> Text {
  line(day, "staff_removal", matching(pack, hash, name))
}

fn matching(pack: Str, hash: Str?, name: Str?) -> Text {
  member("pack", pack) + optional("hash", hash) + optional("name", name)
}
