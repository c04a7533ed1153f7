import random { Rng }
import test_tabs { BrowserTab, css, open_tab, role, wait }
import ../helpers { figures, list_box, row_of, text_of }
import ../rules/model { Entry, Host, Model, Step, Turn, steps_of }
import ../rules/server { Outcome }

with test_tabs

const first_batch: List<Entry> = [
  Entry { host: :ash, patch: 10, rollback: 4 },
  Entry { host: :birch, patch: 20, rollback: 7 },
  Entry { host: :cedar, patch: 5, rollback: 2 },
]

// A form that the page won't take is left, and the model has to have refused it too.
fn send_form(tab: BrowserTab, name_field: Str, entry: Entry, button: Str) {
  tab.type(name_field, entry.host.name)
  tab.type("Minutes to patch", "{entry.patch}")
  tab.type("Minutes to roll back", "{entry.rollback}")
  tab.click(if tab.is_enabled(button) { button } else { "Cancel" })
}

fn add(tab: BrowserTab, entry: Entry) {
  tab.click("Add servers")
  send_form(tab, "Names, one to a line", entry, "Add")
}

fn tap_in_sheet(tab: BrowserTab, host: Host, button: Str) {
  tab.click("Servers")
  row = row_of(host.name)
  if not tab.is_visible(row) { return }
  tab.click(row)
  target = css(".sheet-body {button}")
  tab.click(if tab.is_visible(target) and tab.is_enabled(target) { target } else { "Close" })
}

fn open_form(tab: BrowserTab, host: Host) -> Bool {
  if not tab.is_visible("Edit {host.name}") { return false }
  tab.click("Edit {host.name}")
  true
}

// The window opens at 09:00.
fn time_shown(seconds: Int) -> Text {
  minutes = (9 * 3600 + seconds) / 60
  "{(minutes / 60).zero_pad(2)}:{(minutes % 60).zero_pad(2)}"
}

fn take_step(tab: BrowserTab, step: Step) {
  tab.click("Plan")
  match step {
    :start(host) => tap_in_sheet(tab, host, ".primary")
    :record(host, outcome) => tap_in_sheet(tab, host, ".result.{outcome.name}")
    :begin_rollback(host) => tap_in_sheet(tab, host, ".begin-rollback")
    :ended_earlier(host) => if tab.is_visible("It ended earlier: {host.name}") {
      tab.click("It ended earlier: {host.name}")
    }
    :turn_back => if tab.is_visible(role(:button, "Turn back")) { tab.click("Turn back") }
    :carry_on => if tab.is_visible("Carry on patching") { tab.click("Carry on patching") }
    :undo => if tab.is_enabled("Undo") { tab.click("Undo") }
    :redo => if tab.is_visible("Redo") { tab.click("Redo") }
    :wait(seconds) => wait(1s * seconds)
    :add(entry) => add(tab, entry)
    :revise(host, entry) => if open_form(tab, host) { send_form(tab, "Name", entry, "Save") }
    :remove(host) => if open_form(tab, host) {
      tab.click(if tab.is_visible("Remove") { "Remove" } else { "Cancel" })
    }
    :move(..) => panic("reordering needs a real layout")
    :relist(entries) => {
      tab.click("Edit as a list")
      lines = entries.map(entry => "{entry.host.name}\t{entry.patch}\t{entry.rollback}")
      tab.type(list_box, lines.join("\n"))
      tab.click(if tab.is_enabled("Save") { "Save" } else { "Cancel" })
    }
    :move_closing(minutes) => {
      tab.type("Closes at", time_shown(60 * minutes))
      if tab.is_enabled("Change") { tab.click("Change") }
    }
    :move_on => if tab.is_visible(css(".move-on")) { tab.click(css(".move-on")) }
  }
}

fn expect_card(tab: BrowserTab, plain: Model) {
  var offer = ""
  if plain.card() is some(row) {
    expect text_of(tab, ".slip h3") == row.entry.host.name
    offer = if plain.can_start(row) {
      "Start {row.entry.host.name}"
    } else {
      "Move on to {plain.fitting()[0].entry.host.name}"
    }
  }

  if plain.is_turning_back()
      and not plain.rows.any(row => plain.stage(row) == :rolling_back)
      and plain.way_back().first() is some(entry) {
    expect tab.name_of(css(".slip .primary")) == "Begin rollback: {entry.host.name}"
    offer = "Begin rollback"
  }

  expect text_of(tab, ".slip .primary:not([disabled]), .move-on") == offer
}

fn expect_shown(tab: BrowserTab, plain: Model) {
  left = words.length(max(0, plain.closes_at - plain.now) / 60)
  deadline = if plain.is_turning_back() { plain.back_by() } else { plain.turn_back_at() }
  moment = time_shown(plain.got_back_at() else deadline)
  expect text_of(tab, ".clock") == "{time_shown(plain.now)}:{(plain.now % 60).zero_pad(2)}"
  expect figures(tab) == "{left} | {moment} | {words.length(plain.reserve())}"
  expect text_of(tab, ".verdict h2")
    == words.headline(plain.verdict(), plain.is_patching(), plain.is_rolling_back())
  expect_card(tab, plain)
  expect tab.is_visible("Redo") == plain.can_redo()
  tab.click("Servers")
  expect tab.texts(css(".servers .name")) == plain.rows.map(row => Text(row.entry.host.name))
  expect tab.texts(css(".servers .aside")) == plain.rows.map(row => {
    if plain.stage(row) != :waiting { return Text(plain.stage(row).label) }
    Text(if plain.fitting().has(row) { "should fit" } else { "another night" })
  })
}

fn tap_out(batch: [Entry], turns: [Turn]) {
  tab = open_tab("/")
  tab.click("Clear")
  tab.click("Discard this batch")
  for entry in batch { add(tab, entry) }
  tab.type("The window closes at", "10:00")
  tab.click("Begin tonight’s tally")
  var plain = Model(batch)
  for step in steps_of(turns) {
    take_step(tab, step)
    plain.take_step(step)
    expect_shown(tab, plain)
  }

  // A reload changes nothing, except that the card chooses afresh.
  tab.reload()
  plain.take_step(:move_on)
  expect_shown(tab, plain)
}

// A night on the page takes seconds, so a few long ones are drawn here, and not hundreds by Stet.
// The simulated browser has no layout to reorder in, so batch.tests does that in Chromium.
fn draw_night(seed: u8, rounds: Int, draw_round: fn(edit Rng) -> List<Turn>) -> List<Turn> {
  var rng = random.new(seed), turns = List<Turn>()
  for _ in 0..rounds { turns += draw_round(edit rng) }
  turns
}

fn draw_entry(edit rng: Rng) -> Entry {
  Entry { host: Host.all[rng.below(5)], patch: 1 + rng.below(9), rollback: 1 + rng.below(9) }
}

test "the page agrees with a plain model on a night of random taps and edits" {
  set_time_limit(120s)
  turns = draw_night(each(1, 2, 3, 4), 24, (edit rng) => {
    host = Host.all[rng.below(4)]
    outcome = Outcome.all[rng.below(3)]
    entry = draw_entry(edit rng)
    [
      match rng.below(10) {
        0 => :step(:start(host))
        1 => :step(:record(host, outcome))
        2 | 3 => :step(:undo)
        4 => :step(:add(entry))
        5 => :step(:revise(host, entry))
        6 => :step(:remove(host))
        7 => :step(:move_closing(1 + rng.below(60)))
        else => :patch(host, rng.below(400), outcome)
      },
    ]
  })

  tap_out(first_batch, turns)
}

test "the page agrees with a plain model while she waits, and server after server stops fitting" {
  set_time_limit(120s)
  batch = List.filled_by(5, i => Entry { host: Host.all[i], patch: 18 - 4 * i, rollback: 1 })
  turns = draw_night(each(1, 2, 3), 12, (edit rng) => {
    entry = batch[rng.below(5)]
    pause = rng.below(180)
    step: Step = match rng.below(10) {
      0 => :record(entry.host, Outcome.all[rng.below(3)])
      1 => :undo
      2 => :revise(entry.host, Entry { ..entry, rollback: 1 + rng.below(3) })
      3 => :move_closing(20 + rng.below(5))
      4 | 5 => :move_on
      else => :wait(1)
    }

    [:step(:wait(pause)), :step(step)]
  })

  tap_out(batch, [Turn.step(:move_closing(22))] + turns)
}

test "the page agrees with a plain model while she keeps turning back and rolling servers back" {
  set_time_limit(120s)
  turns = draw_night(each(1, 2, 3), 24, (edit rng) => {
    host = Host.all[rng.below(3)]
    [
      match rng.below(12) {
        0 => :step(:start(host))
        1..=3 => :step(:record(host, Outcome.all[rng.below(2)]))
        4 => :step(:begin_rollback(host))
        5 | 6 => :step(:turn_back)
        7 => :step(:carry_on)
        8 => :step(:undo)
        else => :roll_back(host, rng.below(600))
      },
    ]
  })

  tap_out(first_batch, turns)
}

test "the page agrees with a plain model while she keeps undoing too much and redoing it" {
  set_time_limit(120s)
  turns = draw_night(each(1, 2), 6, (edit rng) => {
    host = Host.all[rng.below(3)]
    patch = Turn.patch(host, rng.below(300), Outcome.all[rng.below(3)])
    count = 1 + rng.below(3)
    meanwhile: Step = match rng.below(6) {
      0 => :record(host, :failed)
      1 => :revise(host, first_batch[rng.below(3)])
      2 => :move_closing(50 + rng.below(10))
      else => :wait(rng.below(300))
    }

    [patch, :undo_too_many(count, meanwhile)]
  })

  tap_out(first_batch, turns)
}

test "the page agrees with a plain model while she keeps forgetting to tap Rolled back" {
  set_time_limit(120s)
  turns = draw_night(each(1, 2), 8, (edit rng) => {
    host = Host.all[rng.below(3)]
    outcome = Outcome.all[rng.below(2)]
    next: Turn = match rng.below(5) {
      0 => :roll_back(host, rng.below(600))
      1 => :step(:begin_rollback(host))
      2 => :step(:turn_back)
      else => :forget_to_tap(host, rng.below(600))
    }

    [:step(:record(host, outcome)), next]
  })

  tap_out(first_batch, turns)
}

// The list's box needs Chromium, where waiting is slow, so these nights are short.
test "the page agrees with a plain model while she keeps pasting lists" {
  set_time_limit(120s)
  turns = draw_night(each(1, 2), 4, (edit rng) => {
    list = Turn.proper_list(List.filled_by(6, _ => draw_entry(edit rng)))
    patch = Turn.patch(Host.all[rng.below(3)], rng.below(60), Outcome.all[rng.below(3)])
    if rng.below(2) == 0 { [patch, list, :step(:undo)] } else { [patch, list] }
  })

  tap_out(first_batch, turns)
}
