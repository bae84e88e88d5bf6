import test_tabs { open_tab }

test "the sound stays off after a reload" with test_tabs {
  tab = open_tab("/")
  tab.click("Turn sound off")
  tab.reload()
  expect tab.is_visible("Turn sound on")
}
