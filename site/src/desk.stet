// The page's state. Other files can read it, and can change it only by the functions here.
import ./rules/groups { group }
import ./rules/report { count_installations }
import ./rules/triage { Triage }
import ./sample/sample

pub var reports = sample.plant_bugs().flat_map(bug => bug.reports)
pub var work = Triage()

pub live installations = count_installations(@reports)
pub live bugs = group(@reports, @work.verdicts)
