import test_tabs { BrowserTab, css }
import ./helpers { open_kitchen }

with test_tabs

// Whether all of it is inside the dialog's frame, and inside a window of this height.
fn is_in_view(tab: BrowserTab, target: Str, height: Int) -> Bool {
  (box, frame) = (tab.bounding_box(target), tab.bounding_box(css("dialog")))
  max(frame.y, 0.0) <= box.y and box.y + box.height <= min(frame.y + frame.height, F64(height))
}

test "on a phone, the help opens at its title, even after it's been read to the end" {
  set_time_limit(120s)
  (width, height) = each((390, 800), (375, 667), (844, 390))
  tab = open_kitchen(width: width, height: height, has_touch: true)
  title = css("h2", text: "How it works")
  for _ in 0..2 {
    tab.tap(css("button.icon"))
    expect is_in_view(tab, title, height)
    tab.scroll_by(css("dialog"), 0.0, 5000.0)
    expect not is_in_view(tab, title, height)
    tab.tap("Back to the bowl")
  }
}

test "in a window of any size, either dialog opens with its title in view, and Enter closes it" {
  set_time_limit(240s)
  button = each("How it works", "Serve")
  tab = open_kitchen(has_touch: each(false, true))
  for width in [320, 640, 900, 1920] {
    for height in [320, 480, 667, 1080] {
      tab.resize(width, height)
      tab.press_in(button, "enter")
      expect is_in_view(tab, css("dialog > h2, dialog > :first-child > h2"), height)
      tab.press("enter")
      expect tab.count(css("dialog")) == 0 and tab.is_focused(button)
    }
  }
}

test "the help warns of taking back a yolk, and says how few curds the plate overlooks" {
  set_time_limit(120s)
  tab = open_kitchen()
  tab.click("How it works")
  for words in ["Taking back a yolk may split a sauce", "curds under a mean of 5 units a patch"] {
    expect tab.has_text(css("dialog"), words)
  }
}
