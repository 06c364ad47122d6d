// A group's reports by release, and by their whole stacks.
import ../library
import ../rules/breakdown { common_stacks, installations_by_release }
import ../rules/report { Report }
import ../rules/verdicts { examined }
import ../work
import ./verdict_menu { VerdictMenu }

const most_stacks = 20

pub view ReleaseChart(reports: [Report]) {
  live counts = installations_by_release(reports, library.counted)
  live highest = @counts.map(((_, count)) => count).max() else 1

  <p class="muted">
    "Installations that crashed on each release. One that crashed on two releases counts for both."
  </p>
  <ol class="releases">
    for (release, count) in @counts key release {
      <li>
        <b>{count.with_commas()}</b>
        <span class="bar" style.height="{200 * count / @highest}px"></span>
        <span class="release">{release.name()}</span>
      </li>
    }
  </ol>
}

pub view Stacks(reports: [Report]) {
  live stacks = common_stacks(reports)

  <p class="muted">
    "Each stack begins with the function that failed. The blame has reached the ones in boxes."
  </p>
  <ol class="stacks">
    for (stack, count) in @stacks.first_items(most_stacks) key stack {
      <li><b>{count.with_noun("report", "reports")}</b><Frames stack={stack}/></li>
    }
  </ol>
  if @stacks.size > most_stacks {
    <p class="muted rarer">
      "And {(@stacks.size - most_stacks).with_noun("rarer stack", "rarer stacks")}."
    </p>
  }
}

view Frames(stack: [Text]) {
  live reached = examined(stack, work.verdicts).size

  <div class="frames">
    if stack.is_empty() { "This stack is empty." }
    for at, function in stack key at {
      if at > 0 { <span class="muted" aria-hidden="true">"←"</span> }
      <VerdictMenu
        subject={:function(function)}
        class="plain frame"
        class.reached={at < @reached}
        data-verdict={work.verdicts.get(function)}
      >
        <span class="code">{function}</span>
      </VerdictMenu>
    }
  </div>
}
