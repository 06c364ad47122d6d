// The page's state. Other files can read it, and can change it only by the functions here.
import ./library
import ./rules/groups { group }
import ./rules/report { count_installations }
import ./rules/triage { Triage }

pub var work = Triage()

pub live installations = count_installations(library.reports)
pub live bugs = group(library.reports, @work.verdicts)
