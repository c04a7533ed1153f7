import test_tabs { BrowserTab, css, wait }
import ../helpers { open_until, patch }

with test_tabs

fn drawn(tab: BrowserTab, selector: Str, name: Str) -> Text {
  tab.attribute(css(".timeline {selector}"), name) else "missing"
}

fn span(tab: BrowserTab, selector: Str) -> Text {
  "{drawn(tab, selector, "x")}+{drawn(tab, selector, "width")}"
}

test "the drawing is to scale, at six units to a minute in a window of an hour" {
  tab = open_until("10:00")
  expect drawn(tab, ".ribbon", "transform") == "translate(360)"
  patch(tab, "web-01", 9m)
  tab.click("Start web-02")
  wait(2m)

  expect drawn(tab, ".ribbon", "transform") == "translate(324)"
  expect drawn(tab, ".now", "transform") == "translate(66)"
  expect drawn(tab, ".star.passed", "cx") == "54"
  expect drawn(tab, ".star.passed", "cy") == "37"
  expect drawn(tab, ".silk", "d") == "M0 23H360V53H0L7 38Z"
  expect span(tab, ".gone") == "0+66"
  expect span(tab, ".busy") == "66+42"
  expect span(tab, ".next-patch") == "108+54"
  expect span(tab, ".next-rollback") == "306+18"
  expect tab.name_of(css(".timeline")) == "A reserve of 6 min reaches back from 10:00 to 09:54"
}

test "the moon stops at closing time, and no more servers are drawn" {
  tab = open_until("09:10")
  wait(11m)
  expect drawn(tab, ".now", "transform") == "translate(360)"
  expect tab.count(css(".next-patch")) == 0
}
