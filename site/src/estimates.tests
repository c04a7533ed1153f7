// Whole nights with the sample batch, and the estimates that the page gives in them.
import test_tabs { BrowserTab, wait }
import ./helpers { open_until, patch, patch_three, row_of, sheet, text_of }

with test_tabs

fn estimate(tab: BrowserTab, name: Str) -> Int? { sheet(tab, name).cut(' ').0.to_int() }

test "one quick pass doesn't make room for a long server" {
  tab = open_until("09:20")
  patch(tab, "web-01", 31s)
  expect sheet(tab, "db-primary")
    == "18 patching + 10 rollback + 3 reserve = 31 needed > 19 min left | Can’t start: 12 min short"
  expect text_of(tab, ".sum") == "6 patching + 3 rollback + 3 reserve = 12 needed ≤ 19 min left"
  tab.click("Start web-02")
  expect text_of(tab, ".elapsed") == "0 min gone, of about 6"
  expect text_of(tab, ".pace")
    == "Tonight’s pace: 91% under plan, from 1 patch. Going by the plan until three have passed."
}

test "a quick pace is used only while three passes stand" {
  tab = open_until("10:00")
  for name in ["web-01", "web-02"] { patch(tab, name, 3m) }
  expect estimate(tab, "db-primary") == 18
  patch(tab, "web-03", 3m)
  expect estimate(tab, "db-primary") == 9
  expect text_of(tab, ".pace") == "Tonight’s pace: 50% under plan, from 3 patches."
  tab.click("web-03, passed")
  tab.click("Failed: web-03")
  expect estimate(tab, "db-primary") == 18
  tab.click("Undo")
  expect estimate(tab, "db-primary") == 9
  tab.click("Undo")
  expect estimate(tab, "db-primary") == 18
}

test "a slow pace counts at once" {
  tab = open_until("10:00")
  patch(tab, "web-01", 9m)
  expect estimate(tab, "db-primary") == 27
  expect text_of(tab, ".pace") == "Tonight’s pace: 50% over plan, from 1 patch."
}

test "a patch that has overrun isn't a third pass, while it runs or once it has failed" {
  tab = open_until("10:00")
  for name in ["web-01", "web-02"] { patch(tab, name, 3m) }
  tab.click("Start web-03")
  wait(7m)
  expect estimate(tab, "db-primary") == 18
  tab.click("Failed: web-03")
  expect estimate(tab, "db-primary") == 18
  expect text_of(tab, ".pace")
    == "Tonight’s pace: 28% under plan, from 3 patches. Going by the plan until three have passed."
}

// She never taps Failed.
fn roll_back_after(tab: BrowserTab, name: Str, took: Duration) {
  tab.click("Start {name}")
  wait(took)
  tab.click("{name}, started")
  tab.click("Rolled back: {name}")
}

test "a hung patch that's rolled back still slows the pace" {
  tab = open_until("10:05")
  roll_back_after(tab, "web-01", 33m)
  expect text_of(tab, ".pace") == "Tonight’s pace: 400% over plan, from 1 patch."
  expect sheet(tab, "db-primary")
    == "90 patching + 10 rollback + 0 reserve = 100 needed > 32 min left | Can’t start: 68 min short"
  expect text_of(tab, ".servers [aria-label$='should fit'] .name") == "cache-01"
  tab.click("Copy the log")
  expect tab.copied()?.ends_with("09:33 web-01 rolled back after 33 min") == true
}

test "a rolled back patch counts only if it had overrun, less its planned rollback" {
  (took, minutes, note) = each(
    (1m, 6, "Going by the plan until a patch has been timed."),
    (9m, 6, "Going by the plan until a patch has been timed."),
    (9m + 1s, 7, "Tonight’s pace: as planned, from 1 patch."),
  )
  tab = open_until("10:05")
  roll_back_after(tab, "web-01", took)
  expect estimate(tab, "web-02") == minutes
  expect text_of(tab, ".pace") == note
}

fn start_from_list(tab: BrowserTab, name: Str) {
  tab.click(row_of(name))
  tab.click("Start {name}")
}

test "a second late patch doesn't make the night look quicker" {
  set_time_limit(120s)
  tab = open_until("10:20")
  tab.click("Start web-01")
  wait(5m)
  start_from_list(tab, "db-primary")
  wait(17m)
  expect sheet(tab, "db-replica")
    == "48 patching + 7 rollback + 13 reserve = 68 needed > 58 min left | Can’t start: 10 min short"
  wait(2m)
  expect sheet(tab, "db-replica")
    == "52 patching + 7 rollback + 13 reserve = 72 needed > 56 min left | Can’t start: 16 min short"
}

test "two late patches both count if together they're slower" {
  set_time_limit(120s)
  tab = patch_three("11:00")
  tab.click("Start api-01")
  start_from_list(tab, "api-02")
  wait(16m)
  expect sheet(tab, "db-replica").starts_with("20 patching + 7 rollback + 17 reserve = 44 needed")
  expect text_of(tab, ".pace") == "Tonight’s pace: 47% over plan, from 5 patches."
}
