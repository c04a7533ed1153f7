// Every tap of the night, to look back on or to paste into the change ticket.
import fields
import icons { Icon }
import locale
import extra/data_table
import widgets/toasts
import ../book
import ../local_time { hour_and_minute }
import ../rules/night { Night }
import ../rules/server { Stage }
import ../rules/tally { Tally }
import ../words

data Line { number: Int, time: Text, server: Text, entry: Text }
pub Line is fields.Fields

fn lines_of(tally: Tally) -> List<Line> {
  List.filled_by(tally.taps.size, number => {
    tap = tally.taps[number]
    server = tap.server()
      .map(id => tally.get(id) else panic("a server that has been tapped is never removed"))
    Line {
      number,
      time: hour_and_minute(tap.at),
      server: server?.plan.name else "",
      entry: words.log_entry(tap),
    }
  })
}

pub view NightLog() {
  live lines = lines_of(book.tally).reversed()
  live columns = [
    data_table.column("time", "Time", sortable: false, width: 64),
    data_table.column("server", "Server"),
    data_table.column("entry", "Tap"),
  ]
  live table = data_table.table(@lines, line => "{line.number}", @columns, is_paged: false)

  <data_table.Table
    table={@table}
    label="Log"
    empty="The log begins with your first tap."
    cards={false}
    class="log"
  />
}

pub view CopyButton() {
  <button on.click={copy_report()}><Icon name={icons.clipboard}/>"Copy the log"</button>
}

action copy_report() {
  skip if running

  if await Clipboard.write(report(book.tonight else return, book.tally)) {
    toasts.show("The log is copied.", kind: :success)
  } else {
    toasts.show("This browser wouldn’t copy the log.", kind: :error)
  }
}

fn report(night: Night, tally: Tally) -> Text {
  kind = if night.practice is none { "Patching" } else { "Practice" }
  day = locale.moment_date(Moment.from_seconds(night.opened_at))
  var text = "{kind} window, {day}, {hour_and_minute(night.opened_at)} to {hour_and_minute(night.closes_at)}\n"
  for stage in Stage.all {
    names = tally.at(stage).map(server => server.plan.name)
    if not names.is_empty() { text.add("{names.size} {stage.label}: {names.join(", ")}\n") }
  }

  for line in lines_of(tally) {
    text.add(
      "\n" + [line.time, line.server, line.entry].filter(part => not part.is_empty()).join(" ")
    )
  }

  text
}
