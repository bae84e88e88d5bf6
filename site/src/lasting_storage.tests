import test_tabs { open_tab }
import ./player { say }

// Page tests provide this, or each one that wins a night would have to run in Chromium.
pub data FakeLastingStorage {}

pub FakeLastingStorage is LastingStorage {
  fn ask(self) -> LastingStorage.ask { :ok }
}

with test_tabs, LastingStorage = FakeLastingStorage {}

test "the browser is asked at the first win of each visit, and at no other time" {
  tab = open_tab("/?night=2")
  for visit in 0..2 {
    say(tab, "tk ax xy")
    for label in ["Ask the cat", "Dreams", "Close", "Start over"] { tab.click(label) }
    say(tab, "tk")
    expect LastingStorage.ask.calls.size == visit
    say(tab, "ke")
    expect LastingStorage.ask.calls.size == visit + 1

    tab.click("Fall asleep")
    tab.click("Next night")
    say(tab, "eu mp os")
    expect tab.is_visible("Fall asleep") and LastingStorage.ask.calls.size == visit + 1
    tab.visit("/?night=2")
    tab.reload()
  }
}
