// What she can read and reach on a small phone, with long names and large text.
import test_tabs { BrowserTab, css, open_tab, wait }
import ./helpers { list_box, text_of }

with test_tabs

// A test can't enlarge the browser's text, so it shrinks the screen by as much. The page's own
// text is a tenth smaller on so narrow a screen, and this allows for that too.
const width_at_150_percent = 216

// None of it is cut off, or past either edge of the screen.
fn expect_whole(tab: BrowserTab, selector: Str, width: Int) {
  expect not tab.overflows_horizontally(css(selector))
  box = tab.bounding_box(css(selector))
  expect box.x >= 0.0 and box.x + box.width <= F64(width)
}

fn open_with(lines: [Text], closing: Str) -> BrowserTab {
  tab = open_tab("/")
  tab.resize(360, 740)
  tab.click("Edit as a list")
  tab.type(list_box, lines.join("\n"))
  tab.click("Save")
  tab.type("The window closes at", closing)
  tab.click("Begin tonight’s tally")
  tab
}

fn host(number: Int) -> Text { "prod-eu-west-1-web-frontend-0{number}.example.com" }

test "a full host name hides neither the tap beside Undo nor the server on Move on, even at 150%" {
  set_time_limit(120s)
  width = each(360, width_at_150_percent)
  tab = open_with(["{host(1)}, 6, 3", "{host(2)}, 18, 3", "{host(3)}, 4, 2"], "09:25")
  tab.click("Start {host(1)}")
  wait(10s)
  tab.click("Passed: {host(1)}")
  wait(80s)
  tab.resize(width, 740)
  expect text_of(tab, ".move-on, .undo-bar p") == "Move on to {host(3)} | {host(1)} passed at 09:00"
  for part in [".sum", ".figures", ".move-on", ".undo-bar p", ".undo-bar button"] {
    expect_whole(tab, part, width)
  }

  tab.click("Undo")
  expect_whole(tab, ".to-redo + button", width)
}

// Only Start may cut a name short, since the card has the whole of it just above.
fn expect_all_whole(tab: BrowserTab, width: Int) {
  expect not tab.overflows_horizontally(css("html"))
  for part in [".verdict", ".figures", ".in-hand", ".undo-bar"] {
    selector = css("{part}, {part} :not(svg, svg *, .primary:enabled .one-line)")
    expect not tab.overflows_horizontally(selector)
    expect tab.bounding_boxes(selector).all(box => box.x >= 0.0 and box.x + box.width <= F64(width))
  }
}

test "whatever the card holds, with any name and the longest figures, nothing is cut off" {
  set_time_limit(120s)
  width = each(360, width_at_150_percent)
  stem = each("W".repeat(59), "ab-c.".repeat(11) + "ab-c", "x".repeat(252))
  tab = open_with(["{stem}1, 100, 135", "{stem}2, 339, 135", "{stem}3, 100, 1"], "19:10")
  tab.resize(width, 740)
  undo = tab.bounding_box("Undo")
  for selector in [
    ".slip .primary",
    ".slip .failed",
    ".move-on",
    ".homeward",
    ".slip .begin-rollback",
    ".undo-bar p + button",
    ".to-redo + button",
    ".slip .ended-earlier",
  ] {
    tab.click(css(selector))
    wait(if selector == ".slip .failed" { 1m } else { 1s })
    expect_all_whole(tab, width)
    expect tab.bounding_box("Undo") == undo
  }

  // The bar is now at its tallest, and still leaves the end of the page in reach.
  tab.click("Undo")
  tab.scroll_by(css("html"), 0.0, 10000.0)
  last = tab.bounding_box(css("#second-page footer"))
  expect last.y + last.height <= tab.bounding_box(css(".undo-bar")).y
}
