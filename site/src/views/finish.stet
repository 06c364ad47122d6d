// What takes the place of the question once the queue is empty.
import icons { Icon }
import ../desk
import ../library
import ../rules/verdicts { title_of }
import ../sample/score { Finding, findings }
import ../work
import ./bug_list { download_bug_list }
import ./labels { GroupName }

pub view Finish() {
  <article class="finish">
    <hgroup>
      <h2>"No group is in doubt."</h2>
      <p class="result">
        "{work.verdicts.count().with_noun("verdict", "verdicts")} sorted {library.counted.size.with_noun("report", "reports")} "
        "into {work.bugs.size.with_noun("group", "groups")}. Open any of them to think again."
      </p>
    </hgroup>
    <p>
      <button class="primary" on.click={download_bug_list()}>
        <Icon name={icons.download}/>"Download the bug list"
      </button>
    </p>
    if library.source == :sample {
      if library.chosen_release is none {
        <Scorecard/>
      } else {
        <p class="no-score">
          "The sample's score needs All releases, under Count from at the top."
        </p>
      }
    }
  </article>
}

view Scorecard() {
  live all = findings(library.planted, work.bugs, work.verdicts)
  live isolated = @all.count(it => it.outcome == :isolated)

  <section>
    <h3>"You isolated {@isolated} of the {@all.size} bugs that were planted in the sample."</h3>
    <ul>
      for finding in @all key finding.story { <FindingCard finding={finding}/> }
    </ul>
  </section>
}

view FindingCard(finding: Finding) {
  <li class.missed={finding.outcome != :isolated}>
    <Icon
      name={if finding.outcome == :isolated { icons.circle_check } else { icons.circle_alert }}
    />
    <span>{finding.story}</span>
    <small>
      match finding.outcome {
        :isolated => "Isolated in "
        :mixed => "Mixed with another bug in "
        :scattered(count) => "Spread over {count} groups, such as "
      }
      <button
        class="link"
        aria-label="Review {title_of(finding.signature)}"
        on.click={desk.open(finding.signature)}
      >
        <GroupName signature={finding.signature}/>
      </button>
    </small>
  </li>
}
