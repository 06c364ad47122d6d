// The small pieces that name a group and its state wherever it's shown.
import icons { Icon }
import ../rules/short_signatures { Part, short_signature }
import ../rules/verdicts { Signature, Status, Verdict, status_label, title_of }

// Each dot takes an element, so a name of more bytes than this just wraps at the end of the line.
const longest_breakable = 200

// The style sheet gives each status a shape as well as a color.
pub view StatusMark(status: Status) {
  <span class="mark" data-status={status} role="img" aria-label={status_label(status)}></span>
}

pub view VerdictIcon(verdict: Verdict) {
  match verdict {
    :culprit => <Icon name={icons.crosshair}/>
    :bystander => <Icon name={icons.footprints}/>
    :with_caller => <Icon name={icons.link}/>
  }
}

// A long signature is shortened, but not so far that it reads like one that it's listed `among`.
pub view GroupName(signature: [Text], among: [Signature] = []) {
  live parts = short_signature(signature, among)
  live is_shortened = @parts.any(part => part is :left_out(_))

  <NameParts parts={@parts} title={if @is_shortened { title_of(signature) } else { none }}/>
}

pub view WholeName(signature: [Text]) {
  <NameParts parts={signature.map(name => Part.function(name))}/>
}

view NameParts(parts: [Part], ...span) {
  <span class="group-name" class.code={not parts.is_empty()} ...>
    if parts.is_empty() { "{title_of([])}" }
    for at, part in parts key at {
      if at > 0 { " " }
      <span class="part">
        if at > 0 { "← " }
        if part is :function(name) { <Breakable name={name}/> } else { "{part.label()}" }
      </span>
    }
  </span>
}

// Spaces count in a family's text, so its box shows where that begins and ends.
pub view FamilyName(text: Str) { <span class="code family-name">{text}</span> }

// Lets a long name wrap at its dots, and not in the middle of a word.
pub view Breakable(name: Str) {
  if name.size > longest_breakable {
    {name}
    return
  }
  for at, part in name.split('.').list() key at {
    if at > 0 { <wbr/> "." }
    {part}
  }
}
