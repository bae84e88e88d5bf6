// Dreams from earlier versions of the page, and earlier editions of the gentle list.
import test_tabs { BrowserTab, css, open_blank_tab, open_tab }
import ./lasting_storage { FakeLastingStorage, LastingStorage }
import ./old_saves { Keeping, diary_key, saved_diary, saved_entry, store_diary }
import ./player { say, text_of }

with test_tabs, LastingStorage = FakeLastingStorage {}

test "a long diary from an earlier visit is read, and added to" {
  tab = open_tab("/?night=2")
  initials = "ABCDEFGJKNOPQRTUVWXYZ".bytes
  store_diary(tab, initials.map(first => saved_entry("{Char(first)}ILLS", "{Char(first)}H")))
  tab.reload()
  say(tab, "tx xk ke")
  tab.reload()
  tab.click("Dreams")
  expect tab.is_visible("22 dreams so far, 21 from a deep sleep.")
  captions = tab.texts(css("figcaption"))
  expect (captions[0], captions[1], captions[21]) == ("Once LATE, TASK", "Once ZILLS", "Once AILLS")
}

test "a dream from an earlier version is bettered in its place, and that diary is left as it was" {
  tab = open_blank_tab()
  entries = [saved_entry("BILLS", "BX XH", solution: "BH"), saved_entry("ZILLS", "ZH")]
  store_diary(tab, entries)
  tab.visit("/?night=BILLS")
  tab.click("Dreams")
  expect tab.is_visible("2 dreams so far, 1 from a deep sleep.")
  tab.click("Close")

  say(tab, "bh")
  tab.click("Dreams")
  expect tab.is_visible("2 dreams so far, 2 from a deep sleep.")
  expect text_of(tab, "figcaption") == "Once ZILLS | Once BILLS"
  expect tab.stored(:local, diary_key) == saved_diary(entries)
}

// Wins from before QUILT and six more words turned gentle. Each spells one of those on its way: as
// a worry, in the player's mutters or in the night's solution.
table EarlyWin | worries: Str | solution: Str | mutters: Str  | words: Str     | is_deep: Bool {
  past_quilt   | "GUILT"      | "GQ TL"       | "GQ TL"       | "QUILL"        | true
  around_quilt | "GUILT"      | "GQ TL"       | "TL GQ"       | "QUILL"        | true
  in_company   | "GUILT TAKE" | "TL GQ"       | "GQ TL"       | "QUILL | LAKE" | true
  past_beds    | "FEDS"       | "FS EU"       | "FB DE"       | "BEES"         | true
  past_dream   | "CREAM"      | "CG RL"       | "CD DG RL"    | "GLEAM"        | false
  past_poems   | "POETS"      | "EO TL"       | "TM EO ML"    | "POOLS"        | false
  past_beach   | "LEACH"      | "LP HE"       | "LB BP HE"    | "PEACE"        | false
  from_river   | "RIVER"      | "RT IR EA VE" | "RT IR EA VE" | "TREAT"        | true
  from_toast   | "TOAST"      | "OR AO SU"    | "OR AO SU"    | "TROUT"        | true
}

fn open_with(win: EarlyWin, keeping: Keeping) -> BrowserTab {
  tab = open_tab("/")
  entry = saved_entry(win.worries, win.mutters, solution: win.solution)
  keeping.store(tab, keeping.saved(entry).bytes)
  tab.reload()
  tab
}

test "a dream from the first gentle list keeps its worries, its words and its depth" {
  win = each(EarlyWin.all)
  tab = open_with(win, each(Keeping.all))
  tab.click("Dreams")
  expect tab.is_visible("1 dream so far, {Int(win.is_deep)} from a deep sleep.")
  expect text_of(tab, ".gallery .figment") == win.words
  expect text_of(tab, "figcaption") == "Once {win.worries.replace(" ", ", ")}"
}

test "the same first mutter leads to a quill in an early dream, and to a quilt in a new one" {
  tab = open_with(:past_quilt, each(Keeping.all))
  tab.visit("/?night=GUILT")
  say(tab, "gq")
  tab.reload()
  tab.click("Dreams")
  expect tab.is_visible("2 dreams so far, 2 from a deep sleep.")
  expect text_of(tab, ".gallery .figment") == "QUILT | QUILL"
  tab.click("Close")
  tab.click("Gentle words")
  expect text_of(tab, "mark") == "QUILL | QUILT"
}

test "an early dream stays deep, though its mutters would now earn a light sleep" {
  tab = open_with(:past_quilt, each(Keeping.all))
  tab.visit("/?night=GUILT")
  say(tab, "tl gq")
  tab.click("Fall asleep")
  expect tab.is_visible("A light sleep")
  tab.reload()
  tab.click("Dreams")
  expect tab.is_visible("1 dream so far, 1 from a deep sleep.")
  expect text_of(tab, ".gallery .figment") == "QUILL"
}

test "a new word that has left hears no more mutters when its dream is read back" {
  tab = open_tab("/?night=GUILT-TAKE")
  say(tab, "gq tl")
  tab.reload()
  tab.click("Dreams")
  expect text_of(tab, ".gallery .figment") == "QUILT | LAKE"
}
