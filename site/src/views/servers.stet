// The whole batch, from which any server can be tapped, in any order.
import icons { Icon }
import widgets/dialog
import ../book
import ../rules/server { Outcome, Server }
import ../words
import ./taps { BeginRollbackButton, ResultButton, StartButton, Sum }

pub view Servers() {
  var chosen: Int? = none

  <p class="aside">
    if book.tally.servers.is_empty() {
      "There are no servers in the batch."
    } else {
      "Tap any server to start it or record a result."
    }
  </p>
  <ul class="contents servers">
    for server in book.tally.servers {
      <li>
        <button
          class="plain entry"
          aria-label="{server.plan.name}, {status(server)}"
          on.click={@chosen = server.id}
        >
          <span class="name">{server.plan.name}</span>
          <span class="aside stage-{server.stage.name}">{status(server)}</span>
          <Icon name={icons.chevron_right}/>
        </button>
      </li>
    }
  </ul>
  if @chosen is some(id) and book.tally.get(id) is some(server) {
    <ServerSheet server={server} on.close={@chosen = none}/>
  }
}

fn status(server: Server) -> Text {
  if server.stage != :waiting { return server.stage.label }
  if book.outlook.fitting.has(server) { "should fit" } else { "another night" }
}

view ServerSheet(server: Server, on.close) {
  <dialog.Sheet side={:bottom} aria-label={server.plan.name} on.close={on.close()}>
    <div class="sheet-body">
      <header>
        <h2>{server.plan.name}</h2>
        <button class="ghost" aria-label="Close" on.click={on.close()}>
          <Icon name={icons.x}/>
        </button>
      </header>
      if server.stage.is_held {
        <p class="aside">{words.share(server.stage, server.reserved(book.rollback_pace))}</p>
        if server.stage.can_begin_rollback() {
          <BeginRollbackButton server={server} on.done={on.close()}/>
        }
      } else {
        <Sum need={book.need(server)}/>
        if book.is_patching {
          <p class="aside caution">
            "Another patch is still under way, and this sum doesn’t count the rest of it."
          </p>
        }
        if book.is_rolling_back {
          <p class="aside caution">
            "A rollback is still under way, and this sum counts its whole estimate."
          </p>
        }
        <StartButton server={server} on.done={on.close()}/>
      }
      <h3 class="caption">"Record a result"</h3>
      <div class="outcomes">
        for outcome in Outcome.all {
          if outcome.stage == server.stage { continue }
          <ResultButton server={server} outcome={outcome} on.done={on.close()}/>
        }
      </div>
    </div>
  </dialog.Sheet>
}
