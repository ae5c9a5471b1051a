// What the studio tells its customers about each release.
import ./builds { Build }
import ./complaints
import ./faults { Fault }
import ./market { Release }
import ./product { Part }
import ./prose { bullet }

const excuses: List<Text> = [
  "Fixed a very rare case:",
  "No longer true:",
  "Following valued feedback, we have retired this feature:",
  "You need never again say:",
]

const max_known_issues = 3

pub fn version_name(version: Int) -> Text { "0.{version + 1}" }

pub fn latest(releases: [Release]) -> Text { notes(releases, releases.size - 1) }

pub fn history(releases: [Release]) -> Text {
  if releases.is_empty() { return "You haven't shipped anything.\n" }
  List.filled_by(releases.size, version => notes(releases, version)).join("")
}

fn notes(releases: [Release], version: Int) -> Text {
  release = releases[version]
  before = if version == 0 {
    Build { parts: [], faults: [], logged: [] }
  } else {
    releases[version - 1].build
  }

  var page = prose.heading("Crumb {version_name(version)}: release notes, week {release.week}")
  for change in changes(before, release.build, release.reported_faults) { page.add(bullet(change)) }
  for admission in admissions(release) { page.add(bullet(admission)) }
  page
}

fn changes(before: Build, after: Build, reported: [Fault]) -> List<Text> {
  var lines = List<Text>()
  added = after.parts.filter(part => not before.parts.has(part))
  if not added.is_empty() {
    lines.push("NEW! Crumb now does {prose.listing(added.map(part => "{part.output}"))}.")
  }

  for fault in before.faults {
    if not after.faults.has(fault) { lines.push(apology(fault) + reference(fault, reported)) }
  }

  if after.logged.any(part => not before.logged.has(part)) {
    lines.push("Added logging. If Crumb seems slower, that's the sound of us caring.")
  }

  if lines.is_empty() {
    lines.push("Various improvements. The label on the disk is a new color.")
  }

  lines
}

fn admissions(release: Release) -> List<Text> {
  var lines = release.known_issues.first_items(max_known_issues).map(issue => {
    "Known issue: {quote(issue.fault, issue.seen_in)}{reference(issue.fault, release.reported_faults)}"
  })

  rest = release.known_issues.size - lines.size
  if rest > 0 {
    lines.push(
      "And {rest} more, which {if rest == 1 { "gives" } else { "give" }} Crumb its character."
    )
  }

  lines
}

fn apology(fault: Fault) -> Text {
  "{excuses[Int(fault) % excuses.size]} {quote(fault, fault.part)}"
}

fn quote(fault: Fault, seen_in: Part) -> Text { "\"My {seen_in.output} {fault.effect}.\"" }

fn reference(fault: Fault, reported: [Fault]) -> Text {
  if not reported.has(fault) { return "" }
  " (complaint {complaints.number_among(reported, fault)})"
}
