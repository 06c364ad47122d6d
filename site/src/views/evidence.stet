// What there is to go on in judging a group.
import ../desk
import ../rules/callers { trunk_of }
import ../rules/groups { Group }
import ./caller_tree { CallerTree }

pub view Evidence(group: Group) {
  var shows_bystanders = false
  live trunk = trunk_of(group, desk.verdicts, @shows_bystanders)

  <section class="evidence">
    <header>
      <label>
        <input type="checkbox" role="switch" checked={edit @shows_bystanders}/>"Show bystanders"
      </label>
    </header>
    <CallerTree leader={group.signature.last() else "The crash"} trunk={@trunk}/>
  </section>
}
