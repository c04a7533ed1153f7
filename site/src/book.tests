import json
import test_tabs { css, open_tab, wait }
import ./helpers { changed_notice, figures, list_box, open_until, patch, saved_book, text_of }

with test_tabs

const unreadable_notice = "What was saved here couldn’t be read, so this is the sample batch."

test "a damaged save is owned up to" {
  tab = open_tab("/")
  tab.store(:unsent, "book", "\{\"tally\":")
  tab.reload()
  expect tab.is_visible(unreadable_notice)
}

// The page really wrote this, when it still took the last two names to be different.
const earlier_save = `{"tally":{"servers":[`
  + `{"id":0,"plan":{"name":"ash","patch":10,"rollback":5},"stage":"passed"},`
  + `{"id":1,"plan":{"name":"zürich","patch":10,"rollback":5},"stage":"started"},`
  + `{"id":2,"plan":{"name":"ZÜRICH","patch":10,"rollback":5},"stage":"waiting"}],"taps":[`
  + `{"server":0,"was":"waiting","became":"started","at":1803952800},`
  + `{"server":0,"was":"started","became":"passed","at":1803953520,"took_seconds":720},`
  + `{"server":1,"was":"waiting","became":"started","at":1803953520}],"next_id":3},`
  + `"closing":"04:00:00","night":{"opened_at":1803952800,"closes_at":1803960000,`
  + `"practice":{"reading":1803952800,"read_at":"2027-03-01T09:00:00.000252Z","speed":"fast"}}}`

test "a night that an earlier version saved is read, and can be closed" {
  tab = open_tab("/")
  tab.store(:unsent, "book", earlier_save)
  tab.reload()
  tab.set_storage_full(each(false, true))
  expect figures(tab) == "2 h | 03:50 | 10 min"
  for button in ["Pause", "End practice", "Clear the tally"] { tab.click(button) }
  expect text_of(tab, ".batch .name") == "ash | zürich | ZÜRICH"
}

test "an earlier version's taps keep their times, and are saved and undone along with new ones" {
  tab = open_tab("/")
  tab.store(:unsent, "book", earlier_save)
  tab.reload()
  for button in ["Way back", "Begin rollback: ash"] { tab.click(button) }
  tab.reload()
  expect text_of(tab, ".pace") == "Tonight’s pace: 20% over plan, from 1 patch."
  for shown in ["zürich started at 02:12", "ash passed at 02:12", "ash started at 02:00"] {
    tab.click("Undo")
    expect text_of(tab, ".undo-bar p") == shown
  }
}

test "a list doesn't merge an early save's two names that now count as one, and may leave one out" {
  tab = open_tab("/")
  tab.store(:unsent, "book", earlier_save)
  tab.reload()
  for button in ["Pause", "Plan", "Edit as a list"] { tab.click(button) }
  expect text_of(tab, ".upshot") == "Line 3: ZÜRICH is listed twice." and tab.is_disabled("Save")
  tab.type(list_box, "ash, 10, 5\nzürich, 10, 5")
  tab.click("Save")
  expect text_of(tab, ".slip h3, .batch .name") == "zürich | ash | zürich"
}

// A save as the page wrote them when every finished rollback had a length, and there was no Redo.
const save_with_a_rollback = `{"tally":{"servers":[`
  + `{"id":0,"plan":{"name":"a","patch":6,"rollback":3},"stage":"rolled_back"},`
  + `{"id":1,"plan":{"name":"b","patch":6,"rollback":3},"stage":"waiting"}],"taps":[`
  + `{"stet_version":2,"at":1803891600,"deed":{"mark":{"server":0,"was":"waiting","became":"failed"}}},`
  + `{"stet_version":2,"at":1803891600,"deed":{"mark":{"server":0,"was":"failed","became":"rolling_back"}}},`
  + `{"stet_version":2,"at":1803891840,"deed":{"mark":{"server":0,"was":"rolling_back","became":"rolled_back","took_seconds":240}}}`
  + `],"next_id":2},"closing":"10:20:00","night":{"opened_at":1803891600,"closes_at":1803896400}}`

test "an earlier version's timed rollback still counts, and one with the wrong length isn't read" {
  tab = open_tab("/")
  wait(4m)
  tab.store(:unsent, "book", save_with_a_rollback)
  tab.reload()
  expect text_of(tab, ".sum") == "6 patching + 4 rollback + 0 reserve = 10 needed ≤ 76 min left"
  tab.store(:unsent, "book", save_with_a_rollback.replace(":240", ":31"))
  tab.reload()
  expect tab.is_visible(unreadable_notice)
}

// Each of these is well-formed, and is one edit away from a save that the page really made.
test "a save whose taps and stages disagree is owned up to, and kept aside" {
  (sound, damaged) = each(
    (`"stage":"passed"`, `"stage":"waiting"`),
    (`"rollback":2},"stage":"waiting"`, `"rollback":2},"stage":"failed"`),
    (`"taps":[`, `"taps":[{"server":99,"was":"waiting","became":"passed","at":0},`),
    (`"taps":[`, `"taps":[{"server":5,"was":"waiting","became":"waiting","at":0},`),
    (`"was":"waiting"`, `"was":"rolled_back"`),
    (`"took_seconds":120`, `"took_seconds":31`),
  )
  tab = open_until("10:00")
  patch(tab, "web-01", 2m)
  saved_text = saved_book(tab)
  expect saved_text.contains(sound)
  tab.store(:unsent, "book", saved_text.replace(sound, damaged))
  tab.reload()
  expect tab.is_visible(unreadable_notice)
  tab.click("Begin tonight’s tally")
  tab.click("Yes, it’s that long")
  expect tab.stored(:unsent, "book.unread") == saved_text.replace(sound, damaged)
}

test "a save that has taps but no night can't carry them into the next one" {
  has_taps = each(false, true)
  tab = open_until("10:00")
  if has_taps { tab.click("Start web-01") }
  saved_text = saved_book(tab)
  tab.store(:unsent, "book", saved_text.cut_text(`,"night":`).0 + "}")
  tab.reload()
  expect tab.is_visible(unreadable_notice) == has_taps
}

test "a stale title page can't put a practice clock on a real night" {
  tab = open_until("10:00")
  real_night = saved_book(tab)
  tab.click("Close the book")
  tab.click("Clear the tally")
  tab.store(:unsent, "book", real_night, is_heard: false)
  tab.click("Practice on a fast clock")
  expect figures(tab) == "1 h | 10:00 | 0 min"
}

test "an old question about the batch can't throw away a night's reserve" {
  forgotten = open_tab("/")
  forgotten.click("Clear")
  tab = open_until("10:00")
  tab.click("Start web-01")
  forgotten.click("Discard this batch")
  expect figures(tab) == "1 h | 09:57 | 3 min"
}

test "an old question about a practice can't close a real night that opened at the pretended time" {
  forgotten = open_tab("/")
  forgotten.type("Or pretend that it’s", "09:01")
  forgotten.click("Practice on a fast clock")
  forgotten.click("Yes, it’s that long")
  forgotten.click("End practice")
  wait(1m)
  tab = open_tab("/")
  for button in ["End practice", "Clear the tally", "Begin tonight’s tally"] { tab.click(button) }
  tab.click("Yes, it’s that long")
  tab.click("Start web-01")

  forgotten.click("Clear the tally")
  expect tab.is_visible("Passed: web-01")
  expect forgotten.is_visible(changed_notice)
}

test "an old form can't put back a rollback time that has since been corrected" {
  forgotten = open_until("10:00")
  forgotten.click("Start web-01")
  tab = open_tab("/")
  for button in ["Plan", "Edit web-01"] {
    forgotten.click(button)
    tab.click(button)
  }

  tab.type("Minutes to roll back", "30")
  tab.click("Save")
  forgotten.click("Save")
  expect figures(tab) == "1 h | 09:30 | 30 min"
  expect forgotten.is_visible(changed_notice)
}

test "a form still saves if another tab has only tapped its server" {
  editing = open_until("10:00")
  editing.click("Plan")
  editing.click("Edit web-01")
  editing.type("Minutes to roll back", "30")
  tab = open_tab("/")
  tab.click("Start web-01")
  editing.click("Save")
  expect figures(tab) == "1 h | 09:30 | 30 min"
}

test "an old form or question can't touch a batch that she has put in since" {
  (opener, button) =
    each(("Edit ash", "Save"), ("Edit ash", "Remove"), ("Clear", "Discard this batch"))
  forgotten = open_tab("/")
  forgotten.click("Edit web-01")
  forgotten.type("Name", "ash")
  forgotten.click("Save")
  forgotten.click(opener)
  tab = open_tab("/")
  tab.click("Use sample")
  tab.click("Discard this batch")
  forgotten.click(button)
  expect tab.texts(css(".batch .name")) == sample.plans.map(plan => Text(plan.name))
  expect forgotten.is_visible(changed_notice)
}

test "a stale practice can't give its closing time to a real night" {
  tab = open_until("10:00")
  real_night = saved_book(tab)
  for button in ["Close the book", "Clear the tally", "Practice on a fast clock", "Plan"] {
    tab.click(button)
  }

  tab.type("Closes at", "04:30")
  tab.store(:unsent, "book", real_night, is_heard: false)
  tab.click("Change")
  expect figures(tab) == "1 h | 10:00 | 0 min"
}

test "taps are still taken when the phone has no room to save them" {
  tab = open_until("10:00")
  tab.set_storage_full(true)
  tab.click("Start web-01")
  tab.click("Passed: web-01")
  tab.click("Start web-02")
  expect figures(tab) == "1 h | 09:54 | 6 min"
  expect tab.has_text(css("#notices"), "save")
}

test "a night of two hundred servers adds up" {
  opened_at = Clock.now().seconds() - 5 * 3600
  night = Night { opened_at, closes_at: opened_at + 10 * 3600 }
  plans = List.filled_by(200, i => Plan { name: "node-{i}", patch: 4, rollback: 1 })
  var large = Book(plans, first_book.closing)
  expect large.begin(night, first_book.closing)
  for id in 0..149 {
    expect large.start(id, Moment.from_seconds(opened_at + 120 * id))
    large.record(id, :passed, Moment.from_seconds(opened_at + 120 * (id + 1)))
  }

  tab = open_tab("/")
  tab.store(:unsent, "book", json.encode(large))
  tab.reload()
  wait(1m)
  expect figures(tab) == "4 h 59 min | 11:31 | 2 h 29 min"
  expect text_of(tab, ".verdict p") == "At this pace, there’s time for 50 of the 51 waiting."
  expect tab.count(css(".tally path")) == 149
}

test "tapping at random breaks nothing" {
  set_time_limit(120s)
  tab = open_tab("/")
  tab.click("Practice on a fast clock")
  tab.click("15×")
  tab.run_random_steps(80)
}
