// The column beside the open group, which lists what the triage has found so far.
import widgets/tabs
import ../work
import ./bug_list { BugList }
import ./notes { AllNotes }
import ./verdict_list { VerdictList }

table Listing | label: Str {
  bugs        | "Bugs"
  verdicts    | "Verdicts"
  notes       | "Notes"
}

fn count_of(listing: Listing) -> Int {
  match listing {
    :bugs => work.bugs.size
    :verdicts => work.verdicts.count()
    :notes => work.triage.notes.size
  }
}

pub view Ledger() {
  var listing = Listing.bugs

  <aside class="ledger">
    <tabs.Tabs
      id="ledger"
      aria-label="Findings"
      items={Listing.all}
      selected={@listing}
      on.select={@listing = value}
    >
      view label(it) {
        "{it.label} " <span class="badge">{count_of(it).with_commas()}</span>
      }
    </tabs.Tabs>
    <tabs.Panel id="ledger" class="listing">
      match @listing {
        :bugs => <BugList/>
        :verdicts => <VerdictList/>
        :notes => <AllNotes/>
      }
    </tabs.Panel>
  </aside>
}
