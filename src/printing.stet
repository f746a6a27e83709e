// Writes a report for people to read.
import printf
import time { Date }
import ./archive { IgnoredRemoval, IgnoredReply, Reason }
import ./report { HiddenFile, HiddenPack, Report, Standing }
import ./stages { Stage }

pub fn as_text(report: Report) -> Text {
  var lines: List<Text> = ["As of {report.date}"]
  lines.append(section("Hidden files", report.hidden_files.flat_map(file => file_lines(file))))
  lines.append(section("Hidden packs", report.hidden_packs.map(pack => pack_line(pack))))
  lines.append(
    section("Packs that may be shown", report.shown_packs.map(pack => marked(Str(pack))))
  )
  lines.append(optional_section("Empty packs", report.empty_packs.map(pack => marked(Str(pack)))))
  lines.append(section("Uploaders", report.uploaders.map(standing => standing_line(standing))))
  lines.append(
    section("Replies with no effect", report.ignored_replies.map(reply => ignored_line(reply)))
  )
  lines.append(
    optional_section(
      "Removals with no effect",
      report.ignored_removals.map(each => removal_line(each)),
    )
  )

  // Uploaders choose their own names, and a line break in one could forge a line of the report.
  lines.map(line => printf.replace_control_chars(line) + "\n").join("")
}

fn section(title: Str, entries: [Text]) -> List<Text> {
  var lines: List<Text> = ["", if entries.is_empty() { "{title}: none" } else { "{title}:" }]
  for entry in entries { lines.push("  {entry}") }
  lines
}

fn optional_section(title: Str, entries: [Text]) -> List<Text> {
  if entries.is_empty() { [] } else { section(title, entries) }
}

fn file_lines(file: HiddenFile) -> List<Text> {
  var lines: List<Text> = ["{file.hash}: {outlook(file.return_day)}"]
  for open in file.claims {
    (notice, claimant) = (marked(Str(open.notice)), marked(Str(open.claimant)))
    lines.push("  notice {notice} from {claimant}: {describe(open.stage)}")
  }

  for each in file.copies {
    lines.push("  in {marked(Str(each.pack))} as {marked(each.name)}")
  }

  lines
}

fn pack_line(pack: HiddenPack) -> Text {
  causes = pack.hidden_files.map(hash => Text(hash)).join(", ")
  "{marked(Str(pack.pack))}: {outlook(pack.return_day)} (holds {causes})"
}

fn standing_line(standing: Standing) -> Text {
  start = "{marked(Str(standing.uploader))}: {standing.status.name}"
  if standing.strikes.is_empty() { return start }

  notices = standing.strikes.map(id => marked(Str(id))).join(", ")
  "{start}, {standing.strikes.size.with_noun("strike", "strikes")} ({notices})"
}

fn ignored_line(ignored: IgnoredReply) -> Text {
  reply = ignored.reply.name.replace("_", " ")
  notice = marked(Str(ignored.notice))
  "{ignored.date} {reply} on {notice} for {ignored.hash}: {explain(ignored.reason)}"
}

fn removal_line(ignored: IgnoredRemoval) -> Text {
  var line = "{ignored.date} removal"
  if ignored.uploader is some(uploader) { line.add(" by {marked(Str(uploader))}") }
  line.add(" from {marked(Str(ignored.pack))}")
  if ignored.hash is some(hash) { line.add(" of {hash}") }
  if ignored.name is some(name) { line.add(" as {marked(name)}") }
  reason = match ignored.reason {
    :nothing_matches => "nothing in the pack matches"
    :not_theirs => "only other people's uploads match"
  }

  "{line}: {reason}"
}

// A space at either end of a name can't be seen, so the name would pass for another one.
fn marked(name: Str) -> Text {
  if name.starts_with(" ") or name.ends_with(" ") { "\"{name}\"" } else { name }
}

fn outlook(return_day: Date?) -> Text {
  if return_day is some(day) { "returns on {day}" } else { "no return date" }
}

fn describe(stage: Stage) -> Text {
  match stage {
    :noticed => "unanswered"
    :countered(return_day) => "countered, to end on {return_day}"
    :in_court => "in court"
    :upheld => "upheld by a court"
    :dismissed(day) => "dismissed on {day}"
    :withdrawn(day) => "withdrawn on {day}"
  }
}

fn explain(reason: Reason) -> Text {
  match reason {
    :not_in_notice => "the notice doesn't name that file"
    :not_an_uploader => "the sender hasn't uploaded that file"
    :not_the_claimant => "the sender isn't the notice's claimant"
    :wrong_stage(stage) => "the claim was {describe(stage)}"
  }
}
