import test_tabs { css }
import ../helpers { open_until, patch, text_of }

with test_tabs

test "strokes gather in fives, on a line for each result" {
  tab = open_until("11:00")
  for name in ["web-01", "web-02", "web-03", "api-01", "api-02", "cache-01"] {
    patch(tab, name, 1s)
  }

  for name in ["queue-01", "search-01", "db-replica"] { patch(tab, name, 1s, result: "Failed") }
  tab.click("Rolled back: queue-01")
  tab.click("Start db-primary")

  expect text_of(tab, ".tally dt") == "6 passed | 2 failed | 1 rolled back"
  expect tab.count(css(".tally-passed svg:first-of-type path")) == 5
  expect tab.count(css(".tally-passed path")) == 6
  expect tab.count(css(".tally-failed path")) == 2
  expect tab.count(css(".tally-rolled_back path")) == 1
}

test "the pace is told in words" {
  tab = open_until("11:00")
  expect text_of(tab, ".pace") == "Going by the plan until a patch has been timed."
  patch(tab, "web-01", 3m)
  expect text_of(tab, ".pace")
    == "Tonight’s pace: 50% under plan, from 1 patch. Going by the plan until three have passed."
  patch(tab, "web-02", 9m)
  expect text_of(tab, ".pace") == "Tonight’s pace: as planned, from 2 patches."
  patch(tab, "web-03", 9m, result: "Failed")
  expect text_of(tab, ".pace") == "Tonight’s pace: 17% over plan, from 3 patches."
}
