import unicode
import widgets/dialog
import ../book
import ../rules/server { Minutes, Name, Plan, Server }
import ../words

// Reads a pasted list of hosts.
fn names_in(typed: Str) -> List<Text> {
  typed.replace(",", "\n")
    .lines()
    .map(line => Text(unicode.trim(line)))
    .filter(name => not name.is_empty())
}

expect names_in(" a,b \r\n\n c d,") == ["a", "b", "c d"]

fn problem_with(names: [Text], renamed: Int? = none) -> Text? {
  var seen = Set<Text>()
  for name in names {
    if Name.of(name) is none { return words.long_name }
    if book.tally.is_name_taken(name, except_by: renamed) {
      return "{name} is already in the batch."
    }

    if not seen.add(unicode.name_key(name)) { return words.listed_twice(name) }
  }

  none
}

fn plan_of(name: Str, patch: Minutes?, rollback: Minutes?) -> Plan? {
  Plan { name: try Name.of(name), patch: try patch, rollback: try rollback }
}

pub view AddDialog(on.close) {
  var typed = ""
  var patch: Minutes? = 10
  var rollback: Minutes? = 5
  live names = names_in(@typed)
  live problem = problem_with(@names)
  live plans = @names.filter_map(name => plan_of(name, @patch, @rollback))

  fn add() {
    book.add(@plans)
    on.close()
  }

  <dialog.AlertDialog aria-label="New servers" on.close={on.close()}>
    <form on.submit={add()}>
      <h2>"New servers"</h2>
      <label>
        "Names, one to a line"
        <textarea autocapitalize="none" spellcheck="false" rows="3" value={edit @typed}></textarea>
      </label>
      <MinutesFields patch={edit @patch} rollback={edit @rollback} problem={@problem}/>
      <footer>
        <button type="button" class="ghost" on.click={on.close()}>"Cancel"</button>
        <button class="primary" disabled={@plans.is_empty() or @problem is not none}>
          if @names.size > 1 { "Add {@names.size} servers" } else { "Add" }
        </button>
      </footer>
    </form>
  </dialog.AlertDialog>
}

pub view EditDialog(server: Server, on.close) {
  var seen = book.whole
  var name: Text = server.plan.name
  var patch: Minutes? = server.plan.patch
  var rollback: Minutes? = server.plan.rollback
  live trimmed = Text(unicode.trim(@name))
  live problem: Text? = if @trimmed.is_empty() {
    words.no_name
  } else {
    problem_with([@trimmed], renamed: server.id)
  }

  live plan = plan_of(@trimmed, @patch, @rollback)

  fn save() {
    book.revise(server.id, @plan else return, @seen)
    on.close()
  }

  fn remove() {
    book.remove(server.id, @seen)
    on.close()
  }

  <dialog.AlertDialog aria-label="Edit a server" on.close={on.close()}>
    <form on.submit={save()}>
      <h2>"Edit a server"</h2>
      <label>"Name" <input autocapitalize="none" spellcheck="false" value={edit @name}/></label>
      <MinutesFields patch={edit @patch} rollback={edit @rollback} problem={@problem}/>
      if server.stage != :waiting {
        <p class="aside">"It has been tapped, so it stays in tonight’s batch."</p>
      }
      <footer>
        if server.stage == :waiting {
          <button type="button" class="ghost remove" on.click={remove()}>"Remove"</button>
        }
        <button type="button" class="ghost" on.click={on.close()}>"Cancel"</button>
        <button class="primary" disabled={@plan is none or @problem is not none}>"Save"</button>
      </footer>
    </form>
  </dialog.AlertDialog>
}

view MinutesFields(edit patch: Minutes?, edit rollback: Minutes?, problem: Text?) {
  <div class="timings">
    <label>"Minutes to patch" <input inputmode="numeric" value={edit @patch}/></label>
    <label>"Minutes to roll back" <input inputmode="numeric" value={edit @rollback}/></label>
  </div>
  <p class="aside problem" role="status">
    if problem is some(text) {
      {text}
    } else if @patch is none or @rollback is none {
      "Give whole minutes, from 1 to 1440."
    }
  </p>
}
