// What she can read and reach on a small phone, with long names and large text, and what a double
// tap lands on there.
import test_tabs { BrowserTab, css, open_tab, role, wait }
import ./helpers {
  list_box, open_until, saved_book, tap_in_list, text_of, two_passed_one_failed, two_undone,
  undo_bar,
}

with test_tabs

// A test can't enlarge the browser's text, so it shrinks the screen by as much. The page's own
// text is a tenth smaller on so narrow a screen, and this allows for that too.
const width_at_150_percent = 216

const long_name = "postgresreplica02.frankfurt.production.internal.example.com"

// None of it is cut off, or past either edge of the screen.
fn expect_whole(tab: BrowserTab, selector: Str, width: Int) {
  expect not tab.overflows_horizontally(css(selector))
  box = tab.bounding_box(css(selector))
  expect box.x >= 0.0 and box.x + box.width <= F64(width)
}

fn open_with(lines: [Text], closing: Str) -> BrowserTab {
  tab = open_tab("/")
  tab.resize(360, 740)
  tab.click("Edit as a list")
  tab.type(list_box, lines.join("\n"))
  tab.click("Save")
  tab.type("The window closes at", closing)
  tab.click("Begin tonight’s tally")
  tab
}

fn host(number: Int) -> Text { "prod-eu-west-1-web-frontend-0{number}.example.com" }

test "a full host name hides neither the tap beside Undo nor the server on Move on, even at 150%" {
  set_time_limit(120s)
  width = each(360, width_at_150_percent)
  tab = open_with(["{host(1)}, 6, 3", "{host(2)}, 18, 3", "{host(3)}, 4, 2"], "09:25")
  tab.click("Start {host(1)}")
  wait(10s)
  tab.click("Passed: {host(1)}")
  wait(80s)
  tab.resize(width, 740)
  expect text_of(tab, ".move-on, .undo-bar p") == "Move on to {host(3)} | {host(1)} passed at 09:00"
  for part in [".sum", ".figures", ".move-on", ".undo-bar p", ".undo-bar button"] {
    expect_whole(tab, part, width)
  }

  tab.click("Undo")
  expect_whole(tab, ".to-redo + button", width)
}

// Only Start may cut a name short, since the card has the whole of it just above.
fn expect_all_whole(tab: BrowserTab, width: Int) {
  expect not tab.overflows_horizontally(css("html"))
  for part in [".verdict", ".figures", ".in-hand", ".undo-bar"] {
    selector = css("{part}, {part} :not(svg, svg *, .primary:enabled .one-line)")
    expect not tab.overflows_horizontally(selector)
    expect tab.bounding_boxes(selector).all(box => box.x >= 0.0 and box.x + box.width <= F64(width))
  }
}

test "whatever the card holds, with any name and the longest figures, nothing is cut off" {
  set_time_limit(120s)
  width = each(360, width_at_150_percent)
  stem = each("W".repeat(59), "ab-c.".repeat(11) + "ab-c", "x".repeat(252))
  tab = open_with(["{stem}1, 100, 135", "{stem}2, 339, 135", "{stem}3, 100, 1"], "19:10")
  tab.resize(width, 740)
  undo = tab.bounding_box("Undo")
  for selector in [
    ".slip .primary",
    ".slip .failed",
    ".move-on",
    ".homeward",
    ".slip .begin-rollback",
    ".undo-bar p + button",
    ".to-redo + button",
    ".slip .ended-earlier",
  ] {
    tab.click(css(selector))
    wait(if selector == ".slip .failed" { 1m } else { 1s })
    expect_all_whole(tab, width)
    expect tab.bounding_box("Undo") == undo
  }

  // The bar is now at its tallest, and still leaves the end of the page in reach.
  tab.click("Undo")
  tab.scroll_by(css("html"), 0.0, 10000.0)
  last = tab.bounding_box(css("#second-page footer"))
  expect last.y + last.height <= tab.bounding_box(css(".undo-bar")).y
}

test "every page fits a small phone, even with a long host name" {
  tab = open_tab("/")
  tab.resize(320, 568)
  tab.click("Edit web-01")
  expect not tab.overflows_horizontally(css("dialog"))
  tab.type("Name", long_name)
  tab.click("Save")
  expect not tab.overflows_horizontally(css("html"))
  tab.click("Practice on a fast clock")
  expect tab.bounding_box(css(".clock")).y >= 0.0
  expect not tab.overflows_horizontally(css(".slip"))
  tab.click("{long_name}, should fit")
  expect not tab.overflows_horizontally(css("dialog"))
  tab.click("Failed: {long_name}")
  for chapter in ["Servers", "Way back", "Log", "Plan"] {
    tab.click(chapter)
    expect not tab.overflows_horizontally(css("html"))
  }
}

test "on a small phone, the list's form fits a long name, and can be saved from the keyboard" {
  tab = open_tab("/")
  tab.resize(320, 568)
  tab.click("Edit as a list")
  tab.type(list_box, "{long_name},1,1\n{long_name},1,1")
  expect text_of(tab, ".upshot") == "Line 2: {long_name} is listed twice."
  expect not tab.overflows_horizontally(css("dialog"))
  tab.type(list_box, "ash, 12")
  for key in ["tab", "6", "escape", "tab", "tab", "enter"] { tab.press(key) }
  expect not tab.is_visible(role(:dialog)) and text_of(tab, ".batch .minutes") == "12 · 6"
}

test "a double tap on Move on starts nothing, even if a long name pushes Start under her finger" {
  tab = open_until("09:10")
  tab.resize(320, 568)
  for button in ["Plan", "Edit cache-01"] { tab.click(button) }
  tab.type("Name", long_name)
  tab.click("Save")
  wait(61s)
  expect not tab.overflows_horizontally(css("html"))
  tab.double_click("Move on to {long_name}")
  expect tab.is_enabled("Start {long_name}")
}

test "a double tap redoes one, and Redo and Undo never take each other's place" {
  tab = two_undone()
  tab.resize(320, 568)
  undo = tab.bounding_box("Undo")
  expect not tab.bounding_box("Redo").overlaps(undo)
  for shown in [
    "Undone: web-02 started at 02:00 | web-01 passed at 02:00",
    "web-02 started at 02:00",
  ] {
    wait(1s)
    tab.double_click("Redo")
    expect undo_bar(tab) == shown and tab.bounding_box("Undo") == undo
  }

  wait(1s)
  tab.double_click("Undo")
  expect undo_bar(tab) == "Undone: web-02 started at 02:00 | web-01 passed at 02:00"
  tab.press_in("Redo", "enter")
  tab.press("enter")
  expect undo_bar(tab) == "web-02 started at 02:00"
}

test "Turn back is clear of Start, and Carry on patching doesn't take its place" {
  tab = two_passed_one_failed()
  tab.resize(320, 568)
  tab.click("Rolled back: web-03")
  (start, turn_back) = (tab.bounding_box("Start api-01"), tab.bounding_box(css(".homeward")))
  expect turn_back.y > start.y + start.height + 32.0
  tab.click("Turn back")
  expect tab.bounding_box("Carry on patching").x > turn_back.x + turn_back.width
}

fn taps_saved(tab: BrowserTab) -> Int { saved_book(tab).split_text(`"deed"`).list().size - 1 }

type Means = mouse | keyboard

test "on a small phone, no double tap on the way back makes two taps, and nothing overflows" {
  set_time_limit(120s)
  means = each(Means.mouse, Means.keyboard)
  tab = two_passed_one_failed()
  tab.resize(320, 568)
  tab.click("Way back")
  for i, selector in [
    ".failure .begin-rollback",
    ".slip .failed",
    ".homeward",
    ".slip .begin-rollback",
    ".slip .failed",
    ".way-back li:last-child .begin-rollback",
    ".way-back li:last-child .begin-rollback",
    ".slip:first-child .rolled_back",
    ".way-back li:first-child .rolled_back",
    ".slip .begin-rollback",
    ".slip .rolled_back",
    ".onward",
  ] {
    wait(1s)
    match means {
      :mouse => tab.double_click(css(selector))
      :keyboard => {
        tab.press_in(css(selector), "enter")
        tab.press("enter")
      }
    }

    expect taps_saved(tab) == 4 + i
    expect not tab.overflows_horizontally(css("html"))
  }
}

test "a double tap on Begin rollback in a server's sheet doesn't reach what's under it" {
  tab = two_passed_one_failed()
  tab.resize(320, 568)
  tab.click("web-01, passed")
  wait(1s)
  tab.double_click("Begin rollback: web-01")
  expect taps_saved(tab) == 4 and not tab.is_visible(role(:dialog))
}

test "a double tap on It ended earlier ends one rollback, and doesn't reach the next card" {
  tab = two_passed_one_failed()
  tab.resize(320, 568)
  for name in ["web-01", "web-02"] { tap_in_list(tab, name, "Begin rollback") }
  for i, name in ["web-01", "web-02"] {
    wait(1s)
    tab.double_click("It ended earlier: {name}")
    expect taps_saved(tab) == 6 + i
  }
}
