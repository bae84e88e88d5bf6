import test_tabs { BrowserTab, open_tab, wait }
import ../lasting_storage { FakeLastingStorage, LastingStorage }
import ../player { pin, say, text_of, waiting }

with test_tabs, LastingStorage = FakeLastingStorage {}

const too_many = "Your pins can't be reached with the mutters left."

fn count(tab: BrowserTab) -> Text { text_of(tab, ".pin-count") }

test "the count grows with the pins, which are free, and goes with them" {
  tab = open_tab("/")
  at_first = tab.screen()
  pin(tab, "BILLS", "BELLS")
  expect count(tab) == "Your pins take 1 mutter."
  pin(tab, "DEBT", "TENT")
  expect count(tab) == "Your pins take 3 mutters."
  pin(tab, "DRIP", "TREE")
  expect count(tab) == "Your pins take 4 mutters." and text_of(tab, ".count") == "5 mutters left"

  pin(tab, "BILLS", "BELLS")
  pin(tab, "DEBT", "TENT")
  pin(tab, "DRIP", "TREE")
  expect tab.screen() == at_first
}

test "three different swaps can take two mutters" {
  tab = open_tab("/?night=2")
  pin(tab, "LATE", "LAKE")
  pin(tab, "TASK", "EASE")
  expect text_of(tab, ".pinned") == "LAKE T→K | EASE T→E K→E"
  expect count(tab) == "Your pins take 2 mutters."
  say(tab, "tk")
  expect count(tab) == "Your pins take 1 mutter."
  say(tab, "ke")
  expect count(tab) == ""
  tab.click("Fall asleep")
  expect tab.is_visible("A deep sleep")
  tab.click("Dream it differently")
  expect count(tab) == "" and text_of(tab, "s, .pinned") == ""
}

test "two letters that trade places take three mutters" {
  tab = open_tab("/?night=1")
  expect text_of(tab, ".count") == "5 mutters left"
  pin(tab, "DEBT", "BEDS")
  expect text_of(tab, ".pinned") == "BEDS D→B B→D T→S"
  expect count(tab) == "Your pins take 4 mutters."
}

test "a broken pin isn't counted" {
  tab = open_tab("/?night=2")
  pin(tab, "LATE", "CAKE")
  pin(tab, "TASK", "EASE")
  expect count(tab) == "Your pins take 3 mutters."
  say(tab, "tk")
  expect count(tab) == "Your pins take 1 mutter."
  tab.click("Start over")
  expect count(tab) == "Your pins take 3 mutters."
}

test "the count follows the mutters said, and not the preview" {
  tab = open_tab("/")
  pin(tab, "DEBT", "TENT")
  tab.press("b")
  tab.press("e")
  expect text_of(tab, "s") == "TENT" and count(tab) == "Your pins take 2 mutters."
  tab.press("enter")
  expect count(tab) == ""
  tab.click("Take back")
  expect count(tab) == "Your pins take 2 mutters."
}

test "mutters that don't touch the pinned worry still use up what's left" {
  tab = open_tab("/")
  pin(tab, "DEBT", "TENT")
  say(tab, "lx xy yz")
  expect count(tab) == "Your pins take 2 mutters."
  say(tab, "zq")
  expect count(tab) == too_many
  say(tab, "dt")
  expect tab.is_visible("Still wide awake.") and count(tab) == too_many
}

// Pins that have to be thought about. In a test, any thought takes 10 ms.
fn open_with_slow_count() -> BrowserTab {
  tab = open_tab("/?night=10")
  pin(tab, "SHAME", "SHIPS")
  expect count(tab).starts_with("Your pins take")
  pin(tab, "LIES", "WISH")
  expect count(tab) == "Counting…"
  tab
}

test "a slow count says so meanwhile, and choosing letters doesn't put it off" {
  set_time_limit(120s)
  tab = open_with_slow_count()
  wait(6ms)
  tab.press("s")
  tab.press("x")
  expect count(tab) == "Counting…"
  wait(6ms)
  expect count(tab) == too_many
}

test "a slow count never shows once the pins have changed" {
  set_time_limit(120s)
  tab = open_with_slow_count()
  pin(tab, "SHAME", "SHIPS")
  expect count(tab) == "Your pins take 3 mutters."
  wait(1h)
  expect count(tab) == "Your pins take 3 mutters."
}

test "pins that clash are answered at once, and so are those that one order of leaving allows" {
  set_time_limit(5m)
  tab = open_tab("/?night=WORLD-COUGH-WORRY-COVID")
  wait(1s)
  expect text_of(tab, ".count") == "10 mutters left"
  pin(tab, "WORRY", "POPPY")
  expect count(tab) == "Your pins take 2 mutters."
  pin(tab, "WORLD", "POOLS")
  expect count(tab) == too_many
  tab.click("Ask the cat")
  wait(1s)
  expect text_of(tab, ".narration") == "The cat sees no way to POOLS from here. Try another pin."

  // FIELD can leave before POPPY's letters are joined.
  pin(tab, "WORLD", "FIELD")
  wait(1s)
  expect count(tab) == "Your pins take 6 mutters."
  say(tab, "wf oi re fp io ep")
  expect count(tab) == "" and text_of(tab, "s, .pinned") == ""
  expect waiting(tab) == "COUGH COVOD"
}

test "APPLE and GRASS clash too" {
  set_time_limit(5m)
  tab = open_tab("/?night=LEAKS-DOUBT-SHAME-CRASH")
  wait(1s)
  pin(tab, "SHAME", "APPLE")
  expect count(tab) == "Your pins take 4 mutters."
  pin(tab, "CRASH", "GRASS")
  expect count(tab) == too_many
}
