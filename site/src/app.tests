import tasks
import test_tabs { css, open_blank_tab, open_tab, wait }
import time
import ./helpers { figures, open_until, text_of, verdict }

with test_tabs

test "the title page says how long the window is, and how much fits" {
  tab = open_tab("/")
  expect text_of(tab, ".prospect") == "19 h from now: time for 12 of 12 servers."
  tab.type("The window closes at", "09:35")
  expect text_of(tab, ".prospect") == "35 min from now: time for 4 of 12 servers."
  tab.type("The window closes at", "")
  expect tab.is_disabled("Begin tonight’s tally")
}

test "a window runs down, through a reload, until it closes" {
  tab = open_until("09:10")
  expect verdict(tab) == "One more fits. | At this pace, there’s time for 1 of the 12 waiting."
  wait(5m)
  tab.reload()
  expect figures(tab) == "5 min | 09:10 | 0 min"
  expect verdict(tab) == "No more will fit. | That leaves 12 servers for another night."
  wait(6m)
  expect figures(tab) == "0 min | 09:10 | 0 min"
  expect verdict(tab) == "The window has closed. | 0 of 12 passed."
}

test "a window crosses midnight in the phone's own zone" {
  tab = open_blank_tab()
  tab.set_time_zone("Pacific/Honolulu")
  tab.visit("/")
  tab.click("Begin tonight’s tally")
  expect text_of(tab, ".clock") == "23:00:00"
  expect figures(tab) == "5 h | 04:00 | 0 min"
}

test "a window that opens in the repeated hour closes in that hour, and not tomorrow" {
  // London's clocks went back from 02:00 to 01:00 ten minutes before this.
  _ = tasks.sleep((time.parse("2027-10-31T01:10:00Z") else panic("that's a time")) - Clock.now())
  tab = open_blank_tab()
  tab.set_time_zone("Europe/London")
  tab.visit("/")
  tab.type("The window closes at", "01:50")
  expect text_of(tab, ".prospect") == "40 min from now: time for 4 of 12 servers."
}

test "every page fits a small phone, even with a long host name" {
  name = "postgresreplica02.frankfurt.production.internal.example.com"
  tab = open_tab("/")
  tab.resize(320, 568)
  tab.click("Edit web-01")
  expect not tab.overflows_horizontally(css("dialog"))
  tab.type("Name", name)
  tab.click("Save")
  expect not tab.overflows_horizontally(css("html"))
  tab.click("Practice on a fast clock")
  expect tab.bounding_box(css(".clock")).y >= 0.0
  expect not tab.overflows_horizontally(css(".slip"))
  tab.click("{name}, should fit")
  expect not tab.overflows_horizontally(css("dialog"))
  tab.click("Failed: {name}")
  for chapter in ["Servers", "Way back", "Log", "Plan"] {
    tab.click(chapter)
    expect not tab.overflows_horizontally(css("html"))
  }
}
