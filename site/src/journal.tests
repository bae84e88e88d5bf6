// Saving wins. The files named journal_*.tests have the rest of the journal's tests.
import random
import test_tabs { BrowserTab, css, open_tab }
import ./lasting_storage { FakeLastingStorage }
import ./player { say, text_of, waiting }

with test_tabs, LastingStorage = FakeLastingStorage {}

test "a dream is kept as soon as the room is empty, and the next visit moves on" {
  tab = open_tab("/")
  say(tab, "bh dt hn ie pe")
  expect tab.is_visible("Fall asleep")
  tab.reload()
  expect waiting(tab) == "LATE TASK"
  say(tab, "tk ke")

  tab.click("Dreams")
  expect tab.is_visible("2 dreams so far, 1 from a deep sleep.")
  expect text_of(tab, ".gallery .figment") == "LAKE | EASE | HILLS | TENT | TREE"
  expect text_of(tab, "figcaption") == "Once LATE, TASK | Once BILLS, DEBT, DRIP"
  tab.click("Close")
  tab.click("Nights")
  expect (text_of(tab, ".mark.light"), text_of(tab, ".mark.deep")) == ("1", "2")
}

test "a worse night doesn't undo a deep sleep" {
  tab = open_tab("/")
  say(tab, "dt ie bn pe")
  tab.click("Start over")
  say(tab, "bh dt hn ie pe")
  tab.click("Nights")
  expect text_of(tab, ".mark.deep") == "1"
  expect tab.attribute(css(".keepsakes svg:first-child"), "data-motif") == "bell"
}

test "a night that ends awake leaves no dream" {
  tab = open_tab("/?night=2")
  say(tab, "tk ax xy")
  tab.click("Dreams")
  expect tab.has_text(css("dialog"), "No dreams yet.")
}

test "two tabs that play at once keep both dreams, and their own games" {
  first = open_tab("/")
  second = open_tab("/")
  say(first, "dt ie bn")
  say(second, "bh dt hn ie pe")
  expect waiting(first) == "TREP"
  say(first, "pe")
  second.click("Dreams")
  expect second.is_visible("2 dreams so far, 1 from a deep sleep.")
}

// A browser puts off writing its texts to disk, and telling other tabs of them, but not its files.
fn texts_of(tab: BrowserTab) -> Map<Text, Text?> {
  Map.of(tab.stored_keys(:local), key => (key, tab.stored(:local, key)))
}

fn undo_texts_since(tab: BrowserTab, earlier: Map<Text, Text?>) {
  for key in tab.stored_keys(:local) {
    tab.store(:local, key, earlier.get(key) else none, is_heard: false)
  }
}

test "a dream outlasts a browser that's killed just after it" {
  tab = open_tab("/?night=2")
  on_disk = texts_of(tab)
  say(tab, "tk ke")
  undo_texts_since(tab, on_disk)
  tab.reload()
  tab.click("Dreams")
  expect text_of(tab, "figcaption") == "Once LATE, TASK"
}

test "a tab that hasn't yet heard of another's dream doesn't save over it" {
  first = open_tab("/?night=2")
  second = open_tab("/?night=3")
  heard = texts_of(second)
  say(first, "tk ke")
  undo_texts_since(second, heard)
  say(second, "eu mp os")
  first.reload()
  first.click("Dreams")
  expect text_of(first, "figcaption") == "Once MEMO, DESK | Once LATE, TASK"
}

// Three ways to clear a night, of which the first two earn the same dream.
table Way | night: Int | mutters: Str | words: Str    | is_deep: Bool {
  light   | 2          | "tx xk ke"   | "LAKE | EASE" | false
  deep    | 2          | "tk ke"      | "LAKE | EASE" | true
  other   | 3          | "eu mp os"   | "PUPS | DUSK" | true
}

type Mishap = nothing | killed | unheard

test "every dream is kept at its best, whichever tab earns it and whatever befalls the browser" {
  set_time_limit(120s)
  var rng = random.new(each(0..12))
  tabs = [open_tab("/"), open_tab("/")]
  var is_deep = Map<Text, Bool>()
  for _ in 0..4 {
    (tab, way, mishap) = (tabs[rng.below(2)], Way.all[rng.below(3)], Mishap.all[rng.below(3)])
    tab.visit("/?night={way.night}")
    earlier = texts_of(tab)
    say(tab, way.mutters)
    is_deep[way.words] = way.is_deep or is_deep.get(way.words) == true
    if mishap != :nothing { undo_texts_since(tab, earlier) }
    if mishap == :killed {
      for each_tab in tabs { each_tab.reload() }
    }
  }

  for tab in tabs {
    tab.click("Dreams")
    expect text_of(tab, ".gallery .figment") == is_deep.keys().reversed().join(" | ")
    expect tab.count(css(".gallery .aurora")) == is_deep.count((_, deep) => deep)
  }
}

test "the player is told if there's no room for a dream, and it's saved with the next" {
  tab = open_tab("/?night=2")
  tab.set_storage_full(true)
  say(tab, "tk ke")
  expect tab.has_text(css("[role=alert]"), "couldn't be saved")
  tab.click("Fall asleep")
  tab.set_storage_full(false)
  tab.click("Next night")
  say(tab, "eu mp os")
  tab.reload()
  tab.click("Dreams")
  expect text_of(tab, "figcaption") == "Once MEMO, DESK | Once LATE, TASK"
}
