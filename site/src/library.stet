// The reports that the page can show: the sample's, and those that the person has loaded.
import json { Json }
import page
import storage
import ./rules/families { functions_in }
import ./rules/report { Report }
import ./rules/report_file
import ./sample/sample

pub type Source = sample | own
pub Source is Json

data Batch is Json { reports: List<Report> }

live batches = storage.records<Batch>("reports")
live chosen_source = storage.slot("source", Source.sample)

pub live planted = sample.plant_bugs()
pub live sample_reports = @planted.flat_map(bug => bug.reports)

// Two tabs may each have saved the same file, so repeats are left out here too.
pub live own_reports = report_file.new_among(@batches.all.values().flat_map(it => it.reports), [])

pub live source = @chosen_source.value
pub live reports = reports_of(@source)
pub live functions = functions_in(@reports)
pub live is_loading = @source == :own and @batches.is_loading

pub fn reports_of(chosen: Source) -> List<Report> {
  if chosen == :sample { @sample_reports } else { @own_reports }
}

pub fn show(chosen: Source) { @chosen_source.set(chosen) }

// Returns how many of the reports were new.
pub fn add(incoming: [Report]) -> Int {
  fresh = report_file.new_among(incoming, @own_reports)
  if not fresh.is_empty() { @batches.set(page.uuid(), Batch { reports: fresh }) }
  show(:own)
  fresh.size
}

pub fn remove_own() {
  for batch in @batches.all.keys() { @batches.remove(batch) }
}
