import test_tabs { BrowserTab, wait }
import ../helpers { open_until, text_of }

with test_tabs

type Means = finger | mouse | space_bar

fn hold(tab: BrowserTab, means: Means, button: Str, time: Duration) {
  match means {
    :finger => tab.finger_down(button, 10.0, 10.0)
    :mouse => {
      tab.hover(button)
      tab.pointer_down()
    }
    :space_bar => {
      tab.focus(button)
      tab.key_down("space")
    }
  }

  wait(time)
  match means {
    :finger => tab.finger_up()
    :mouse => tab.pointer_up()
    :space_bar => tab.key_up("space")
  }
}

test "however Start is pressed, it starts the server that it named if that still fits, or none" {
  set_time_limit(120s)
  means = each(Means.finger, Means.mouse, Means.space_bar)
  is_late = each(false, true)

  // After web-01's last second the card offers a shorter server, and after bastion's it has none.
  (closing, name) = each(("09:09", "web-01"), ("09:06", "bastion"))
  tab = open_until(closing)
  wait(800ms)
  hold(tab, means, "Start {name}", if is_late { 250ms } else { 50ms })
  expect text_of(tab, ".undo-bar p")
    == if is_late { "Nothing tapped yet" } else { "{name} started at 09:00" }
}
