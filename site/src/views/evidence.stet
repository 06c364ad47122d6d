// What there is to go on in judging a group.
import widgets/tabs
import ../rules/callers { trunk_of }
import ../rules/groups { Group }
import ../work
import ./breakdowns { ReleaseChart, Stacks }
import ./caller_outline { CallerOutline }
import ./caller_tree { CallerTree }
import ./error_list { ErrorList }

pub table Exhibit | label: Str {
  tree            | "Called by"
  outline         | "Outline"
  stacks          | "Stacks"
  releases        | "Releases"
  errors          | "Errors"
}

pub view Evidence(group: Group, edit exhibit: Exhibit) {
  var shows_bystanders = false
  live trunk = trunk_of(group, work.verdicts, @shows_bystanders)

  <section>
    <header>
      <tabs.Tabs
        id="evidence"
        aria-label="Evidence"
        items={Exhibit.all}
        selected={@exhibit}
        on.select={@exhibit = value}
      >
        view label(it) { {it.label} }
      </tabs.Tabs>
      if @exhibit is (:tree | :outline) and group.status != :unblamed {
        <label>
          <input type="checkbox" role="switch" checked={edit @shows_bystanders}/>"Show bystanders"
        </label>
      }
    </header>
    <tabs.Panel id="evidence" class="exhibit" key={group.signature}>
      match @exhibit {
        :tree => <CallerTree leader={group.signature.last() else "The crash"} trunk={@trunk}/>
        :outline => <CallerOutline trunk={@trunk}/>
        :stacks => <Stacks reports={group.reports}/>
        :releases => <ReleaseChart reports={group.reports}/>
        :errors => <ErrorList reports={group.reports}/>
      }
    </tabs.Panel>
  </section>
}
