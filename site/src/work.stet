// The saved verdicts and notes, and the bug list that they give.
import json { Json }
import storage
import ./history
import ./library { Source }
import ./rules/groups { group }
import ./rules/ownership { place_notes }
import ./rules/triage { Triage }
import ./saving

// The sample has its own verdicts and notes, so trying it out doesn't affect real work.
data Saved is Json { sample: Triage = Triage(), own: Triage = Triage() }

fn Saved.of(self, source: Source) -> edit Triage {
  if source == :sample { @sample } else { @own }
}

// Undo has to end when another tab saves, or it would erase that tab's work.
live store = storage.slot("triage", Saved {}, shows_notice: false, on.outside_change: history.end())

pub live triage: Triage = @store.value.of(library.source)
pub live verdicts = @triage.verdicts()
pub live bugs = group(library.reports, @verdicts, library.chosen_release)
pub live placed_notes = place_notes(@triage.notes, @bugs)
pub live has_unsaved = @store.has_failed

// This takes no step for Undo, so a person's changes go through history.stet.
pub fn save(source: Source, make_change: pure fn(edit Triage)) {
  @store.change(saved => make_change(edit saved.of(source)))
}

// A save would end Undo in every other tab, so there's none unless a note has somewhere to go.
pub fn catch_up_notes() {
  reports = library.reports
  var caught_up = copy @triage
  caught_up.catch_up(reports)
  if caught_up != @triage { save(library.source, it => it.catch_up(reports)) }
}

pub fn save_again() { saving.retry_changes(@store) }
