// The reports that the page can show: the sample's, and those that the person has loaded.
import json { Json }
import page
import storage
import ./rules/families { functions_in }
import ./rules/release { Release }
import ./rules/report { Report, count_installations, is_counted, releases_in }
import ./rules/report_file
import ./sample/sample
import ./saving

pub type Source = sample | own
pub Source is Json

data Batch is Json { reports: List<Report> }

// None stands for all releases. It has a name because `edit Release?` would mean a missing place.
type ChosenRelease = Release?

data ChosenReleases is Json { sample: ChosenRelease = none, own: ChosenRelease = none }

fn ChosenReleases.of(self, source: Source) -> edit ChosenRelease {
  if source == :sample { @sample } else { @own }
}

live batches = storage.records<Batch>("reports", shows_notice: false)
live chosen_source = storage.slot("source", Source.sample, shows_notice: false)

// This is saved apart from the verdicts, so that choosing doesn't end Undo in another tab.
live chosen_releases = storage.slot("count_from", ChosenReleases {}, shows_notice: false)

pub live planted = sample.plant_bugs()
pub live sample_reports = @planted.flat_map(bug => bug.reports)

// Two tabs may each have saved the same file, so repeats are left out here too.
pub live own_reports = report_file.new_among(@batches.all.values().flat_map(it => it.reports), [])

pub live source = @chosen_source.value
pub live reports = reports_of(@source)
pub live functions = functions_in(@reports)
pub live releases = releases_in(@reports)

// The reports are saved separately, so the chosen release may no longer be among them.
pub live chosen_release: Release? =
  @releases.first_where(it => it == @chosen_releases.value.of(@source))

pub live counted = @reports.filter(it => is_counted(it, @chosen_release))
pub live installations = count_installations(@counted)
pub live is_loading = @source == :own and @batches.is_loading

pub live has_unsaved =
  @batches.has_failed or @chosen_source.has_failed or @chosen_releases.has_failed

pub fn reports_of(chosen: Source) -> List<Report> {
  if chosen == :sample { @sample_reports } else { @own_reports }
}

pub fn show(chosen: Source) { @chosen_source.set(chosen) }

pub fn choose_release(release: Release?) { save_release(@source, release) }

fn save_release(source: Source, release: Release?) {
  @chosen_releases.change(it => it.of(source) = release)
}

// Returns how many of the reports were new.
pub fn add(incoming: [Report]) -> Int {
  fresh = report_file.new_among(incoming, @own_reports)
  if not fresh.is_empty() { @batches.set(page.uuid(), Batch { reports: fresh }) }
  show(:own)
  fresh.size
}

pub fn remove_own() {
  for batch in @batches.all.keys() { @batches.remove(batch) }
  save_release(:own, none)
}

pub fn save_again() {
  saving.retry_records(@batches)
  saving.retry_choice(@chosen_source)
  saving.retry_changes(@chosen_releases)
}
