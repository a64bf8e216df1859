import test_tabs { css, open_tab, wait }

with test_tabs

test "a thread pours three grams a second, until it's stopped" {
  tab = open_tab("/")
  expect tab.texts(css("#jug")) == ["150 g in the jug"]
  tab.click("Thread")
  wait(2500ms)
  tab.click("Stop")
  wait(1s)
  expect tab.texts(css("#jug")) == ["144 g in the jug"]
}
