import test_tabs { BrowserTab, css, wait }
import ./helpers { open_kitchen, text }

with test_tabs

// Whether all of it is inside the dialog's frame, and inside a window of this height.
fn is_in_view(tab: BrowserTab, target: Str, height: Int) -> Bool {
  (box, frame) = (tab.bounding_box(target), tab.bounding_box(css("dialog")))
  max(frame.y, 0.0) <= box.y and box.y + box.height <= min(frame.y + frame.height, F64(height))
}

test "on a phone, the help opens at its title, even after it's been read to the end" {
  set_time_limit(120s)
  (width, height) = each((390, 800), (375, 667), (844, 390))
  tab = open_kitchen(width: width, height: height, has_touch: true)
  title = css("h2", text: "How it works")
  for _ in 0..2 {
    tab.tap(css("button.icon"))
    expect is_in_view(tab, title, height)
    tab.scroll_by(css("dialog"), 0.0, 5000.0)
    expect not is_in_view(tab, title, height)
    tab.tap("Back to the bowl")
  }
}

test "in a window of any size, either dialog opens with its title in view, and Enter closes it" {
  set_time_limit(240s)
  button = each("How it works", "Serve")
  tab = open_kitchen(has_touch: each(false, true))
  for width in [320, 640, 900, 1920] {
    for height in [320, 480, 667, 1080] {
      tab.resize(width, height)
      tab.press_in(button, "enter")
      expect is_in_view(tab, css("dialog > h2, dialog > :first-child > h2"), height)
      tab.press("enter")
      expect tab.count(css("dialog")) == 0 and tab.is_focused(button)
    }
  }
}

test "the help warns of taking back a yolk, and says how few curds the plate overlooks" {
  set_time_limit(120s)
  tab = open_kitchen()
  tab.click("How it works")
  for words in ["Taking back a yolk may split a sauce", "curds under a mean of 5 units a patch"] {
    expect tab.has_text(css("dialog"), words)
  }
}

test "nothing cooks, and no key adds anything, while the help is open" {
  set_time_limit(120s)
  tab = open_kitchen()
  tab.click("Glug")
  tab.click("How it works")
  tab.press("e")
  wait(2s)
  tab.press("escape")
  expect text(tab, "#jug, #spares") == "150 g in the jug | 6 spoonfuls, 4 eggs"
  wait(1s)
  expect text(tab, "#jug") != "150 g in the jug"
}

test "the help says how to move the magnifier, in a window that's zoomed to 200%" {
  set_time_limit(120s)
  tab = open_kitchen()
  tab.resize(640, 400)
  tab.press_in("How it works", "enter")
  expect tab.has_text(css("dialog"), "Magnifier left")
}

test "in a window of any size, the help lists every key, and none is cut off" {
  set_time_limit(120s)
  tab = open_kitchen()
  tab.click("How it works")
  for (width, height) in [(1280, 800), (800, 600), (640, 400), (320, 568)] {
    tab.resize(width, height)
    for command in keys.commands { expect tab.has_text(css("dialog"), command.label) }
    expect not tab.overflows_horizontally(css("dialog"))
  }
}

test "the help gives the rules for seasoning, steam and cold, and all of it fits at 1280 by 800" {
  set_time_limit(120s)
  tab = open_kitchen()
  tab.click("How it works")
  for words in ["every 50 to 100 g", "50 °C or more", "under 40 °C", "Squeeze the lemon"] {
    expect tab.has_text(css("dialog"), words)
  }

  dialog = tab.bounding_box(css("dialog"))
  for selector in ["dialog section:first-child", "dialog section:last-child"] {
    part = tab.bounding_box(css(selector))
    expect dialog.y < part.y and part.y + part.height < min(dialog.y + dialog.height, 800.0)
  }
}

test "the help describes taking back" {
  set_time_limit(120s)
  tab = open_kitchen()
  tab.click("How it works")
  for words in ["within five seconds", "with Z", "Butter can't be taken back", "Take it back"] {
    expect tab.has_text(css("dialog"), words)
  }
}

test "the help says what strips the droplets' coats" {
  set_time_limit(120s)
  tab = open_kitchen(width: 320, height: 568)
  tab.click("How it works")
  expect tab.has_text(css("dialog"), "Splitting strips their coats")
}
