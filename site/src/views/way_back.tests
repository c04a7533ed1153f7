import test_tabs { css, wait }
import ../helpers { figures, open_until, patch, text_of, verdict }

with test_tabs

test "the way back runs newest first, and ends as the window closes" {
  tab = open_until("10:00")
  tab.click("db-primary, another night")
  patch(tab, "db-primary", 1s)
  patch(tab, "web-01", 1s)
  tab.click("bastion, another night")
  tab.click("Start bastion")
  tab.click("db-primary, passed")
  tab.click("Failed: db-primary")
  tab.click("Way back")
  expect tab.texts(css(".way-back p")) == [
    "bastion begin by 09:45, takes 2 min",
    "web-01 begin by 09:47, takes 3 min",
    "db-primary begin by 09:50, takes 10 min",
  ]

  for name in ["bastion", "web-01", "db-primary"] {
    tab.click(css(".way-back [aria-label='Rolled back: {name}']"))
  }

  expect tab.is_visible("There’s nothing to roll back.")
  expect figures(tab) == "59 min | 10:00 | 0 min"
}

test "the last five minutes before turning back are counted down" {
  tab = open_until("09:15")
  patch(tab, "web-01", 6m + 30s)
  expect verdict(tab) == "No more will fit. | That leaves 11 servers for another night."
  wait(30s)
  expect text_of(tab, ".alarming p") == "5 min left to decide whether to turn back."
  wait(5m)
  expect text_of(tab, ".alarming p") == "If you’re turning back, turn back now."
  tab.click("See the way back")
  expect tab.count(css(".way-back .late")) == 0
  wait(1s)
  expect text_of(tab, ".way-back .late p") == "web-01 begin by 09:12, takes 3 min"
}
