// The question that comes before a window of more than 12 hours.
import test_tabs { BrowserTab, open_tab, wait }
import ./helpers { changed_notice, figures, open_until, text_of }

with test_tabs

const yes = "Yes, it’s that long"
const no = "No, go back"

fn question(tab: BrowserTab) -> Text { text_of(tab, "dialog h2") }

test "a night of 12 hours begins at once" {
  tab = open_until("21:00")
  expect question(tab) == ""
  expect figures(tab) == "12 h | 21:00 | 0 min"
}

test "a night of more than 12 hours begins only after a yes" {
  tab = open_until("21:01")
  expect question(tab) == "Make the window 12 h 1 min long?"
  expect text_of(tab, "dialog p") == "It would run from 09:00 until 21:01."
  tab.click(no)
  expect figures(tab) == ""
  expect tab.value("The window closes at") == "21:01"
  tab.click("Begin tonight’s tally")
  tab.click(yes)
  expect figures(tab) == "12 h 1 min | 21:01 | 0 min"
}

test "moving the closing time to the opening time gives a whole day only after a yes" {
  tab = open_until("10:00")
  wait(6m)
  tab.click("Plan")
  tab.type("Closes at", "09:00")
  tab.click("Change")
  expect figures(tab) == "54 min | 10:00 | 0 min"
  expect question(tab) == "Make the window 24 h long?"
  tab.click(no)
  expect figures(tab) == "54 min | 10:00 | 0 min"
  tab.click("Change")
  tab.click(yes)
  expect figures(tab) == "23 h 54 min | 09:00 | 0 min"
  tab.reload()
  expect question(tab) == ""
  expect figures(tab) == "23 h 54 min | 09:00 | 0 min"
}

table Form | field: Str             | button: Str {
  real     | "The window closes at" | "Begin tonight’s tally"
  practice | "The window closes at" | "Practice on a fast clock"
  move     | "Closes at"            | "Change"
}

// In each form, the window opens at 09:00.
fn open_form(form: Form) -> BrowserTab {
  tab = if form == :move { open_until("10:00") } else { open_tab("/") }
  if form == :move { tab.click("Plan") }
  if form == :practice { tab.type("Or pretend that it’s", "09:00") }
  tab
}

test "every form asks exactly when the window would be over 12 hours, and only a yes saves it" {
  form = each(Form.real, Form.practice, Form.move)
  (closing, length, is_long) = each(
    ("09:01", "1 min", false),
    ("21:00", "12 h", false),
    ("21:01", "12 h 1 min", true),
    ("08:55", "23 h 55 min", true),
    ("09:00", "24 h", true),
  )
  tab = open_form(form)
  saved = tab.stored(:unsent, "book")
  tab.type(form.field, closing)
  tab.click(form.button)
  if is_long {
    for is_escape in [false, true] {
      expect question(tab) == "Make the window {length} long?"
      if is_escape { tab.press("escape") } else { tab.click(no) }
      expect tab.stored(:unsent, "book") == saved
      expect tab.value(form.field) == closing
      tab.click(form.button)
    }

    tab.click(yes)
  }

  expect question(tab) == ""
  expect figures(tab) == "{length} | {closing} | 0 min"
}

test "a window that's a second over 12 hours is asked about, and a second Enter isn't a yes" {
  tab = open_tab("/")
  wait(59s)
  tab.type("The window closes at", "21:01")
  tab.press_in("The window closes at", "enter")
  expect question(tab) == "Make the window 12 h 1 min long?"
  tab.press("enter")
  expect figures(tab) == ""
}

test "a night opens at her yes, so no practice time goes by while she reads the question" {
  (form, opened, left) =
    each((Form.real, "09:02", "23 h 53 min"), (Form.practice, "09:00", "23 h 55 min"))
  tab = open_form(form)
  tab.type(form.field, "08:55")
  tab.click(form.button)
  wait(2m)
  tab.click(yes)
  expect text_of(tab, ".timeline > text:not(.legend)") == "{opened} | closes 08:55"
  expect figures(tab) == "{left} | 08:55 | 0 min"
}

test "a yes that comes after the closing time isn't a yes to a whole day" {
  set_time_limit(120s)
  tab = open_until("21:01")
  wait(12h + 2m)
  tab.click(yes)
  expect figures(tab) == ""
  expect question(tab) == "Make the window 23 h 59 min long?"
  tab.click(no)
  expect tab.stored(:unsent, "book") is none
}

test "a yes is refused if another tab has since set the closing time" {
  form = each(Form.real, Form.practice, Form.move)
  forgotten = open_form(form)
  forgotten.type(form.field, "08:55")
  forgotten.click(form.button)
  tab = open_tab("/")
  other_form = if form == :move { Form.move } else { Form.real }
  if form == :move { tab.click("Plan") }
  tab.type(other_form.field, "09:30")
  tab.click(other_form.button)
  forgotten.click(yes)
  expect figures(tab) == "30 min | 09:30 | 0 min"
  expect forgotten.is_visible(changed_notice)
}

test "a yes can't begin a night if another tab has since emptied the batch" {
  forgotten = open_until("08:55")
  tab = open_tab("/")
  for button in ["Clear", "Discard this batch"] { tab.click(button) }
  forgotten.click(yes)
  expect figures(forgotten) == ""
  expect forgotten.is_visible(changed_notice)
}
