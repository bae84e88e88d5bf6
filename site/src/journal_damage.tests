// What the page does when something that was saved is damaged.
import test_tabs { BrowserTab, css, open_tab }
import ./lasting_storage { FakeLastingStorage, LastingStorage }
import ./old_saves { Keeping, diary_key, record_key, saved_entry, saved_record, store_diary }
import ./player { say, text_of }

with test_tabs, LastingStorage = FakeLastingStorage {}

const damage_notice = "Some of your saved dreams can't be read."

// What Dreams says above its pictures, on a new visit.
fn top_of_dreams(tab: BrowserTab) -> Text {
  tab.reload()
  expect tab.count(css(".toast")) == 0
  tab.click("Dreams")
  text_of(tab, "dialog .contents p")
}

const guilt = saved_entry("GUILT", "GQ", edition: "second")

// It can be read, but its mutter doesn't clear its night.
const not_a_win = saved_entry("GUILT", "GX", solution: "GQ", edition: "second")

test "a diary that can't be read doesn't stop the game" {
  tab = open_tab("/?night=2")
  tab.store(:local, diary_key, "not a diary")
  tab.reload()
  say(tab, "tk ke")
  tab.click("Dreams")
  expect tab.is_visible("1 dream so far, 1 from a deep sleep.")
}

test "a saved win is read, though the one beside it is damaged" {
  tab = open_tab("/")
  cut_off = saved_record(guilt).bytes[..26]
  tab.store_file("{record_key}-a", cut_off)
  tab.store_file("{record_key}-b", saved_record(saved_entry("BILLS", "BH"), number: 1).bytes)
  tab.reload()
  tab.click("Dreams")
  expect text_of(tab, "figcaption") == "Once BILLS"
}

test "Dreams says that a save is damaged, until it's put back" {
  tab = open_tab("/")
  say(tab, "bh dt hn ie pe")
  saved = saved_record(guilt, number: 1)
  damaged = each(saved_record(not_a_win, number: 1), saved.replace(`"entry":{`, "?"))
  tab.store_file(record_key, damaged.bytes)
  expect top_of_dreams(tab) == "{damage_notice} | 1 dream so far, 0 from a deep sleep."
  expect tab.stored_file(record_key)?.text() == damaged

  tab.store_file(record_key, saved.bytes)
  expect top_of_dreams(tab) == "2 dreams so far, 1 from a deep sleep."
}

test "Dreams says that an old diary is damaged, and not that there are no dreams" {
  tab = open_tab("/")
  expect top_of_dreams(tab) == "No dreams yet. Empty the room, and the first will be kept here."
  tab.store(:local, diary_key, "not a diary")
  expect top_of_dreams(tab) == damage_notice
  expect tab.stored(:local, diary_key) == "not a diary"
}

// What can befall one byte of a save.
type Slip = overwritten | nudged | not_text | dropped | cut_off

fn slipped(saved: [u8], at: Int, slip: Slip) -> List<u8> {
  match slip {
    :overwritten => saved[..at] + ['x'] + saved[at + 1..]
    :nudged => saved[..at] + [saved[at] ^ 1] + saved[at + 1..]
    :not_text => saved[..at] + [0xff] + saved[at + 1..]
    :dropped => saved[..at] + saved[at + 1..]
    :cut_off => saved[..at]
  }
}

test "whichever byte of a save is damaged, Dreams has its dream or says that it can't be read" {
  set_time_limit(5m)
  (keeping, slip) = (each(Keeping.all), each(Slip.all))
  saved = keeping.saved(guilt)
  tab = open_tab("/")
  tab.click("Dreams")
  for at in 0..saved.size {
    keeping.store(tab, slipped(saved.bytes, at, slip))
    shown = text_of(tab, "dialog .contents p, .gallery .figment")
    expect shown == damage_notice or shown == "1 dream so far, 1 from a deep sleep. | QUILT"
  }
}

test "an entry that isn't a win is owned up to, beside others of the same worries" {
  tab = open_tab("/?night=GUILT")
  store_diary(tab, each([guilt, not_a_win], [not_a_win, guilt]))
  say(tab, "gq")
  expect top_of_dreams(tab) == "{damage_notice} | 1 dream so far, 1 from a deep sleep."
}

test "a damaged diary that the first version set aside is owned up to" {
  tab = open_tab("/")
  store_diary(tab, [guilt])
  expect top_of_dreams(tab) == "1 dream so far, 1 from a deep sleep."
  tab.store(:local, "{diary_key}.unread", "not a diary")
  expect top_of_dreams(tab) == "{damage_notice} | 1 dream so far, 1 from a deep sleep."
}

test "neither an empty diary nor a dream that was earned twice is damage" {
  tab = open_tab("/?night=2")
  store_diary(tab, [])
  expect top_of_dreams(tab).starts_with("No dreams yet.")
  tab.click("Close")
  say(tab, "tx xk ke")
  tab.click("Start over")
  say(tab, "tk ke")
  expect top_of_dreams(tab) == "1 dream so far, 1 from a deep sleep."
}
