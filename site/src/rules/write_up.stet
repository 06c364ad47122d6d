// Writes the bug list as plain text, to paste into a tracker or a message.
import ./groups { Group }
import ./ownership { PlacedNote, own_notes }
import ./release { Release }
import ./verdicts { status_label, title_of }

pub fn write_up(groups: [Group], notes: [PlacedNote], chosen_release: Release?) -> Text {
  var entries = List<Text>()
  if chosen_release is some(release) { entries.push("Counted from release {release.name()}\n") }
  for at, it in groups { entries.push("{at + 1}. {entry_for(it, notes)}") }
  entries.join("\n")
}

fn entry_for(group: Group, notes: [PlacedNote]) -> Text {
  installations = group.installations.with_noun("installation", "installations")
  reports = group.reports.size.with_noun("report", "reports")
  var entry = "{title_of(group.signature)} ({status_label(group.status).lower_ascii()})\n"
  entry.add("   {installations}, {reports}, first seen in {group.first_seen.name()}\n")
  for note in own_notes(notes, group.signature) {
    entry.add("   Note")
    if note.written_on != group.signature { entry.add(" (from {title_of(note.written_on)})") }
    entry.add(": {note.text.replace("\n", "\n         ")}\n")
  }

  entry
}
