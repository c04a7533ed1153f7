import tasks
import test_tabs { BrowserTab, open_blank_tab, open_tab, wait }
import time
import ./helpers { figures, open_until, patch, text_of, verdict }

with test_tabs

test "the title page says how long the window is, and how much fits" {
  tab = open_tab("/")
  expect text_of(tab, ".prospect") == "19 h from now: time for 12 of 12 servers."
  tab.type("The window closes at", "09:35")
  expect text_of(tab, ".prospect") == "35 min from now: time for 4 of 12 servers."
  tab.type("The window closes at", "")
  expect tab.is_disabled("Begin tonight’s tally")
}

test "a window runs down, through a reload, until it closes" {
  tab = open_until("09:10")
  expect verdict(tab) == "One more fits. | At this pace, there’s time for 1 of the 12 waiting."
  wait(5m)
  tab.reload()
  expect figures(tab) == "5 min | 09:10 | 0 min"
  expect verdict(tab) == "No more will fit. | That leaves 12 servers for another night."
  wait(6m)
  expect figures(tab) == "0 min | 09:10 | 0 min"
  expect verdict(tab) == "The window has closed. | 0 of 12 passed."
}

test "a window crosses midnight in the phone's own zone" {
  tab = open_blank_tab()
  tab.set_time_zone("Pacific/Honolulu")
  tab.visit("/")
  tab.click("Begin tonight’s tally")
  expect text_of(tab, ".clock") == "23:00:00"
  expect figures(tab) == "5 h | 04:00 | 0 min"
}

fn choose_closing(zone: Str, now: Str, closing: Str) -> BrowserTab {
  _ = tasks.sleep((time.parse(now) else panic("that's a time")) - Clock.now())
  tab = open_blank_tab()
  tab.set_time_zone(zone)
  tab.visit("/")
  tab.type("The window closes at", closing)
  tab
}

test "a window that opens in the repeated hour closes in that hour, and not tomorrow" {
  // London's clocks went back from 02:00 to 01:00 ten minutes before this.
  tab = choose_closing("Europe/London", "2027-10-31T01:10:00Z", "01:50")
  expect text_of(tab, ".prospect") == "40 min from now: time for 4 of 12 servers."
}

test "the hour that the clocks skip is neither time in hand nor time spent patching" {
  // London's clocks go forward from 01:00 to 02:00 that night.
  tab = choose_closing("Europe/London", "2027-03-28T00:57:00Z", "02:30")
  tab.click("Begin tonight’s tally")
  expect figures(tab) == "33 min | 02:30 | 0 min"
  patch(tab, "web-01", 6m)
  expect text_of(tab, ".clock") == "02:03:00"
  expect text_of(tab, ".sum") == "6 patching + 3 rollback + 3 reserve = 12 needed ≤ 27 min left"
}

test "the reserve reaches back across the hour that the clocks skip" {
  tab = choose_closing("Europe/London", "2027-03-28T00:30:00Z", "02:01")
  tab.click("Begin tonight’s tally")
  tab.click("Start web-01")
  expect figures(tab) == "31 min | 00:58 | 3 min"
}

test "a window closes when the clocks first reach its time, however they change" {
  (zone, now, closing, length) = each(
    // The clocks jump over the closing time, or to it.
    ("Europe/London", "2027-03-28T00:30:07+00:00", "01:30", "29 min"),
    ("America/New_York", "2027-03-13T23:00:00-05:00", "02:30", "3 h"),
    ("America/New_York", "2027-03-13T23:00:00-05:00", "02:00", "3 h"),
    ("America/New_York", "2027-03-13T23:00:00-05:00", "03:00", "3 h"),
    ("America/Nuuk", "2027-03-27T22:00:00-02:00", "23:30", "1 h"),
    // They already have, so it means tomorrow, as any time that has gone does.
    ("Europe/London", "2027-03-28T02:10:00+01:00", "01:30", "23 h 20 min"),
    // They go back: before closing, after it, by half an hour, and at midnight.
    ("Europe/London", "2027-10-31T00:30:00+01:00", "02:00", "2 h 30 min"),
    ("Europe/London", "2027-10-31T00:30:00+01:00", "01:30", "1 h"),
    ("Australia/Lord_Howe", "2027-04-04T01:35:00+10:30", "01:50", "15 min"),
    ("America/Santiago", "2027-04-03T23:50:00-03:00", "23:30", "40 min"),
  )
  tab = choose_closing(zone, now, closing)
  expect text_of(tab, ".prospect").cut(':').0 == "{length} from now"
}

test "after a first visit, a night can be opened, kept and reloaded with no network" {
  tab = open_tab("/")
  tab.set_network(:offline)
  tab.reload()
  tab.type("The window closes at", "10:00")
  tab.click("Begin tonight’s tally")
  patch(tab, "web-01", 1m)
  tab.reload()
  expect figures(tab) == "59 min | 09:57 | 3 min"
}
