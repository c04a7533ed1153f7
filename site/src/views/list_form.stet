// The whole batch in one box, to edit or to paste over.
import extra/code_view
import widgets/dialog
import ../book
import ../rules/listing { Listing, as_list }
import ../rules/revision { Revision }
import ../words

pub view ListDialog(on.close) {
  var seen = book.whole
  var typed = as_list(book.tally)
  live listed = Listing(@typed, book.tally)
  live revised: Revision? = if @listed is :plans(plans) { book.tally.revision(plans) } else { none }
  live problem: Text? = match @listed {
    :bad_line(number, fault) => words.bad_line(number, fault)
    :empty => "List at least one server."
    :plans(_) => @revised?.tapped_but_dropped().map(server => words.left_out(server.plan))
  }

  fn save() {
    book.relist(@typed, @seen)
    on.close()
  }

  <dialog.AlertDialog aria-label="The batch as a list" on.close={on.close()}>
    <form on.submit={save()}>
      <h2>"The batch as a list"</h2>
      <p class="aside">"One server to a line: name, minutes to patch, minutes to roll back."</p>
      <div class="box">
        // The keyboard leaves this field by Escape and then Tab, so Escape mustn't close the form.
        <code_view.CodeField
          aria-label="Servers, one to a line"
          indent="\t"
          value={edit @typed}
          on.keydown.escape={event.prevent_default()}
        />
      </div>
      <p class="aside upshot" class.problem={@problem is not none} role="status">
        if @problem is some(text) {
          {text}
        } else if @revised is some(revision) {
          {words.changes(revision)}
        }
      </p>
      <footer>
        <button type="button" class="ghost" on.click={on.close()}>"Cancel"</button>
        <button class="primary" disabled={@problem is not none}>"Save"</button>
      </footer>
    </form>
  </dialog.AlertDialog>
}
