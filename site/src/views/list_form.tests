import test_tabs { BrowserTab, css, open_tab, wait }
import ../helpers {
  changed_notice, copied_log, figures, list_box, open_until, patch_three, saved_book, tap_in_list,
  text_of,
}

with test_tabs

const nothing_changes = "If you save: none added, none changed and none dropped."

fn open_list(tab: BrowserTab) -> Text {
  if tab.is_visible("Plan") { tab.click("Plan") }
  tab.click("Edit as a list")
  tab.value(list_box)
}

// Returns what the form then says.
fn put(tab: BrowserTab, typed: Str) -> Text {
  tab.type(list_box, typed)
  text_of(tab, ".upshot")
}

test "a pasted list becomes the batch" {
  pasted = each(
    "app-01,12,6\napp-02, 10, 5\nbastion,4,2",
    "app-01\t12\t6\r\napp-02\t 10\t 5\r\nbastion\t4\t2\r\n\r\n",
  )
  tab = open_tab("/")
  lines = open_list(tab).lines().map(line => Text(line))
  expect lines.size == 12 and lines[0] == "web-01, 6, 3" and lines[11] == "bastion, 4, 2"
  expect put(tab, pasted) == "If you save: 2 added, none changed and 11 dropped."
  tab.click("Save")
  for _ in 0..2 {
    expect text_of(tab, ".batch .name") == "app-01 | app-02 | bastion"
    expect text_of(tab, ".totals") == "In all, 26 min to patch and 13 min to roll back."
    tab.reload()
  }

  tab.type("The window closes at", "09:30")
  expect text_of(tab, ".prospect") == "30 min from now: time for 2 of 3 servers."
}

test "Cancel in the list's form keeps the batch, and forgets what was pasted" {
  tab = open_tab("/")
  sample_text = open_list(tab)
  tab.type(list_box, "app-01,12,6\napp-02, 10, 5\nbastion,4,2")
  tab.click("Cancel")
  expect tab.count(css(".batch .name")) == 12 and open_list(tab) == sample_text
}

test "a list that can't be saved says why, and gives its first bad line" {
  set_time_limit(120s)
  tab = open_tab("/")
  _ = open_list(tab)
  patch_limit = "Line 1: Give whole minutes to patch, from 1 to 1440."
  for (typed, problem) in [
    ("Host, Patch, Rollback\napp-01, 12, 6", patch_limit),
    ("app-01, 12", "Line 1: Give a name, minutes to patch and minutes to roll back."),
    (
      "app-01, 12, 6, 2",
      "Line 1: It has more than three fields. A new name can’t hold a comma or a tab.",
    ),
    ("app-01, 0, 6", patch_limit),
    ("app-01, 12, 1441", "Line 1: Give whole minutes to roll back, from 1 to 1440."),
    ("app-01, 7.5, 6", patch_limit),
    (", 12, 6", "Line 1: It needs a name."),
    ("app-01, 12, 6\n\nAPP-01, 8, 4", "Line 3: APP-01 is listed twice."),
    (" \n", "List at least one server."),
  ] {
    expect put(tab, typed) == problem and tab.is_disabled("Save")
  }

  expect put(tab, "{"a".repeat(254)}, 1, 1") == "Line 1: That’s too long for a name."
  tab.type(list_box, "app-01, 1440, 1")
  tab.click("Save")
  expect text_of(tab, ".batch .minutes") == "1440 · 1"
}

test "a name that holds a comma is listed, and is still the same server" {
  set_time_limit(120s)
  tab = open_tab("/")
  tab.click("Edit web-01")
  tab.type("Name", "web-01, rack 4")
  tab.click("Save")
  was = saved_book(tab)
  listed = open_list(tab)
  expect listed.starts_with("web-01, rack 4, 6, 3\n") and text_of(tab, ".upshot") == nothing_changes
  tab.click("Save")
  expect saved_book(tab) == was and not tab.is_visible(changed_notice)

  _ = open_list(tab)
  expect put(tab, listed.replace("rack 4, 6", "rack 4, 7"))
    == "If you save: none added, 1 changed and none dropped."
  tab.click("Save")
  expect text_of(tab, ".batch li:first-child :is(.name, .minutes)") == "web-01, rack 4 | 7 · 3"
}

test "a new spelling is a change, and a move isn't" {
  tab = open_tab("/")
  moved = "bastion, 4, 2\n" + open_list(tab).replace("bastion, 4, 2", "")
  expect put(tab, moved) == nothing_changes
  expect put(tab, moved.replace("web-02", "WEB-02"))
    == "If you save: none added, 1 changed and none dropped."
  tab.click("Save")
  tab.type("The window closes at", "10:00")
  tab.click("Begin tonight’s tally")
  expect tab.is_enabled("Start bastion") and tab.texts(css(".servers .name"))[2] == "WEB-02"
}

test "during a night, the listed servers keep their stages and taps" {
  set_time_limit(120s)
  tab = patch_three("10:00")
  taps = copied_log(tab).lines().filter(line => line.starts_with("09:")).join("\n")
  _ = open_list(tab)
  expect put(tab, "app-01, 12, 6\nweb-01, 6, 5\nweb-02, 6, 3\nweb-03, 6, 3\nbastion, 4, 2")
    == "If you save: 1 added, 1 changed and 8 dropped."
  tab.click("Save")
  expect text_of(tab, ".tally dt") == "3 passed" and figures(tab) == "42 min | 09:49 | 11 min"
  expect taps.lines().size == 6 and copied_log(tab).ends_with("\n\n{taps}")
  expect text_of(tab, ".slip h3, .sum")
    == "app-01 | 12 patching + 6 rollback + 11 reserve = 29 needed ≤ 42 min left"
  tab.click("Undo")
  expect text_of(tab, ".slip .caption, .slip h3") == "Patching | web-03"
  expect text_of(tab, ".batch .name") == "app-01 | web-01 | web-02 | web-03 | bastion"
}

test "listed minutes change the pace of the patches that have passed" {
  set_time_limit(120s)
  tab = patch_three("10:00")
  tab.type(list_box, open_list(tab).replace(", 6, 3", ", 4, 3"))
  tab.click("Save")
  expect text_of(tab, ".pace") == "Tonight’s pace: 50% over plan, from 3 patches."
  expect text_of(tab, ".slip h3, .sum")
    == "api-01 | 12 patching + 4 rollback + 9 reserve = 25 needed ≤ 42 min left"
}

test "a list that leaves out a tapped server can't be saved, and gives the line to put back" {
  tab = open_until("10:00")
  tap_in_list(tab, "web-02", each("Passed", "Failed", "Rolled back"))
  _ = open_list(tab)
  expect put(tab, "web-2, 6, 3")
    == "web-02 has been tapped, so it stays in tonight’s batch. Put back “web-02, 6, 3”."
  expect tab.is_disabled("Save")
  expect put(tab, "web-02, 6, 3") == "If you save: none added, none changed and 11 dropped."
}

test "saving the list untouched changes nothing, and leaves the card on its server" {
  set_time_limit(120s)
  tab = open_until("09:13")
  tap_in_list(tab, "mail-01", "Passed")
  wait(2m)
  was = saved_book(tab)
  _ = open_list(tab)
  tab.click("Save")
  expect saved_book(tab) == was and not tab.is_visible(changed_notice)
  expect text_of(tab, ".slip .caption, .slip h3") == "Was next | web-01"
}

test "a cleared batch can be filled from a list" {
  tab = open_tab("/")
  for button in ["Clear", "Discard this batch"] { tab.click(button) }
  expect open_list(tab) == "" and tab.is_disabled("Save")
  expect put(tab, "ash,1,2") == "If you save: 1 added, none changed and none dropped."
  tab.click("Save")
  expect text_of(tab, ".batch .name") == "ash"
}

test "an old list can't undo what another tab has done to the batch" {
  set_time_limit(120s)
  forgotten = open_until("10:00")
  _ = open_list(forgotten)
  tab = open_tab("/")
  tab.type(list_box, match each(0..4) {
    0 => open_list(tab).replace("web-01, 6, 3", "web-01, 6, 30")
    1 => open_list(tab) + "\nash, 1, 1"
    2 => open_list(tab).replace("web-01, 6, 3", "")
    else => open_list(tab).lines().reversed().join("\n")
  })

  tab.click("Save")
  was = saved_book(tab)
  forgotten.click("Save")
  expect saved_book(tab) == was and forgotten.is_visible(changed_notice)
}

test "a tap in another tab only stops a list that would drop its server" {
  (tapped, is_saved) = each(("web-01", true), ("web-02", false))
  tab = open_until("10:00")
  tap_in_list(tab, tapped, "Passed")
  elsewhere = saved_book(tab)
  tab.click("Undo")
  _ = open_list(tab)
  tab.type(list_box, "web-01, 6, 30")
  tab.store(:unsent, "book", elsewhere, is_heard: false)
  tab.click("Save")
  expect figures(tab) == if is_saved { "1 h | 09:30 | 30 min" } else { "1 h | 09:57 | 3 min" }
  expect tab.is_visible(changed_notice) != is_saved
}
