import test_tabs { open_tab }
import ./player { say }

test "sound is off at first, and stays on through a night and a reload" with test_tabs {
  set_time_limit(120s)
  tab = open_tab("/?night=2")
  tab.click("Turn sound on")
  say(tab, "tx xk ke")
  tab.click("Fall asleep")
  expect tab.is_visible("A light sleep")
  tab.reload()
  expect tab.is_visible("Turn sound off")
}
