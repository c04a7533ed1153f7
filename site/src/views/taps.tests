import test_tabs { BrowserTab, open_tab, wait }
import ../helpers { copied_log, open_until, text_of }

with test_tabs

type Means = finger | mouse | space_bar

fn hold(tab: BrowserTab, means: Means, button: Str, time: Duration) {
  match means {
    :finger => tab.finger_down(button, 10.0, 10.0)
    :mouse => {
      tab.hover(button)
      tab.pointer_down()
    }
    :space_bar => {
      tab.focus(button)
      tab.key_down("space")
    }
  }

  wait(time)
  match means {
    :finger => tab.finger_up()
    :mouse => tab.pointer_up()
    :space_bar => tab.key_up("space")
  }
}

test "however Start is pressed, it starts the server that it named if that still fits, or none" {
  set_time_limit(120s)
  means = each(Means.finger, Means.mouse, Means.space_bar)
  is_late = each(false, true)

  // After web-01's last second a shorter server still fits, and after bastion's none does.
  (closing, name) = each(("09:09", "web-01"), ("09:06", "bastion"))
  tab = open_until(closing)
  wait(800ms)
  hold(tab, means, "Start {name}", if is_late { 250ms } else { 50ms })
  expect text_of(tab, ".undo-bar p")
    == if is_late { "Nothing tapped yet" } else { "{name} started at 09:00" }
}

type Passing = real_clock | fast_clock | skipping

test "however time passes, Start is for the server that it was for, or for none" {
  passing = each(Passing.real_clock, Passing.fast_clock, Passing.skipping)
  tab = open_tab("/")
  tab.type("The window closes at", each("09:11", "09:13"))
  tab.type("Or pretend that it’s", "09:00")
  tab.click(
    if passing == :real_clock { "Begin tonight’s tally" } else { "Practice on a fast clock" }
  )
  expect tab.is_enabled("Start web-01")
  for _ in 0..14 {
    match passing {
      :real_clock => wait(1m)
      :fast_clock => wait(1s)
      :skipping => for button in ["Pause", "+5 min", "15×"] { tab.click(button) }
    }

    expect text_of(tab, ".primary:not([disabled])") is "Start web-01" | ""
  }

  expect text_of(tab, ".verdict h2") == "The window has closed."
}

test "a name of over 60 characters is shortened beside Undo, and whole on the card and in the log" {
  name = "a".repeat(60) + "1"
  tab = open_until("10:00")
  for button in ["Plan", "Edit web-01"] { tab.click(button) }
  tab.type("Name", name)
  for button in ["Save", "Start {name}"] { tab.click(button) }
  expect text_of(tab, ".undo-bar p") == "{"a".repeat(59)}… started at 09:00"
  expect text_of(tab, ".slip h3") == name
  expect copied_log(tab).ends_with("\n09:00 {name} started")
}
