// The batch as it's planned, to edit and put in order.
import icons { Icon }
import extra/sortable { Sortable }
import widgets/dialog
import ../book
import ../rules/sample
import ../rules/server { Plan, Server }
import ../words
import ./list_form { ListDialog }
import ./server_forms { AddDialog, EditDialog }

pub view Batch() {
  var is_adding = false
  var is_listing = false
  var edited: Server? = none  // An id won't do, since a new batch uses the same ones.
  live servers = book.tally.servers
  live patching = words.length(@servers.sum(server => server.plan.patch))
  live rollback = words.length(@servers.sum(server => server.plan.rollback))

  <div class="batch">
    if @servers.is_empty() {
      <p class="aside totals">"A blank page. Add your own servers, or bring back the sample."</p>
    } else {
      <p class="caption heads">"Minutes to patch · roll back"</p>
      <Sortable
        items={@servers}
        id={server => server.id}
        name={server => server.plan.name}
        label="Patching order"
        by_handle_only
        on.move={book.move(value.id, value.before)}
      >
        view row(server) {
          <button
            class="plain entry"
            aria-label="Edit {server.plan.name}"
            on.click={@edited = server}
          >
            <span class="name">{server.plan.name}</span>
            <span class="minutes">
              "{server.plan.patch} · " <span>"{server.plan.rollback}"</span>
            </span>
            <Icon name={icons.pencil}/>
          </button>
        }
      </Sortable>
      <p class="aside totals">"In all, {@patching} to patch and {@rollback} to roll back."</p>
    }
    <div class="buttons">
      <button on.click={@is_adding = true}><Icon name={icons.plus}/>"Add servers"</button>
      <button on.click={@is_listing = true}><Icon name={icons.list}/>"Edit as a list"</button>
      if book.tonight is none {
        <button
          class="ghost"
          disabled={@servers.is_empty()}
          on.click={replace_batch([], "Remove every server?")}
        >
          "Clear"
        </button>
        <button class="ghost" on.click={replace_batch(sample.plans, "Go back to the sample?")}>
          "Use sample"
        </button>
      }
    </div>
  </div>
  if @is_adding { <AddDialog on.close={@is_adding = false}/> }
  if @is_listing { <ListDialog on.close={@is_listing = false}/> }
  if @edited is some(server) {
    <EditDialog key={server.id} server={server} on.close={@edited = none}/>
  }
}

action replace_batch(plans: List<Plan>, question: Text) {
  skip if running

  seen = book.whole
  is_sure = seen.tally.servers.is_empty()
    or await dialog.confirm(
      question,
      detail: "The batch that’s here now will be lost.",
      accept: "Discard this batch",
      is_destructive: true,
    )
  if is_sure { book.replace_batch(plans, seen) }
}
