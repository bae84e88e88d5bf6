import random
import test_tabs { BrowserTab, css, open_blank_tab, open_tab, wait }
import ./lasting_storage { FakeLastingStorage }
import ./old_saves {
  Keeping, diary_key, record_key, saved_diary, saved_entry, saved_record, store_diary,
}
import ./player { say, text_of, waiting }

with test_tabs, LastingStorage = FakeLastingStorage {}

test "a dream is kept as soon as the room is empty, and the next visit moves on" {
  tab = open_tab("/")
  say(tab, "bh dt hn ie pe")
  expect tab.is_visible("Fall asleep")
  tab.reload()
  expect waiting(tab) == "LATE TASK"
  say(tab, "tk ke")

  tab.click("Dreams")
  expect tab.is_visible("2 dreams so far, 1 from a deep sleep.")
  expect text_of(tab, ".gallery .figment") == "LAKE | EASE | HILLS | TENT | TREE"
  expect text_of(tab, "figcaption") == "Once LATE, TASK | Once BILLS, DEBT, DRIP"
  tab.click("Close")
  tab.click("Nights")
  expect (text_of(tab, ".mark.light"), text_of(tab, ".mark.deep")) == ("1", "2")
}

test "a worse night doesn't undo a deep sleep" {
  tab = open_tab("/")
  say(tab, "dt ie bn pe")
  tab.click("Start over")
  say(tab, "bh dt hn ie pe")
  tab.click("Nights")
  expect text_of(tab, ".mark.deep") == "1"
  expect tab.attribute(css(".keepsakes svg:first-child"), "data-motif") == "bell"
}

test "a night that ends awake leaves no dream" {
  tab = open_tab("/?night=2")
  say(tab, "tk ax xy")
  tab.click("Dreams")
  expect tab.has_text(css("dialog"), "No dreams yet.")
}

test "two tabs that play at once keep both dreams, and their own games" {
  first = open_tab("/")
  second = open_tab("/")
  say(first, "dt ie bn")
  say(second, "bh dt hn ie pe")
  expect waiting(first) == "TREP"
  say(first, "pe")
  second.click("Dreams")
  expect second.is_visible("2 dreams so far, 1 from a deep sleep.")
}

test "a diary that can't be read doesn't stop the game" {
  tab = open_tab("/?night=2")
  tab.store(:local, diary_key, "not a diary")
  tab.reload()
  say(tab, "tk ke")
  tab.click("Dreams")
  expect tab.is_visible("1 dream so far, 1 from a deep sleep.")
}

test "a long diary from an earlier visit is read, and added to" {
  tab = open_tab("/?night=2")
  initials = "ABCDEFGJKNOPQRTUVWXYZ".bytes
  store_diary(tab, initials.map(first => saved_entry("{Char(first)}ILLS", "{Char(first)}H")))
  tab.reload()
  say(tab, "tx xk ke")
  tab.reload()
  tab.click("Dreams")
  expect tab.is_visible("22 dreams so far, 21 from a deep sleep.")
  captions = tab.texts(css("figcaption"))
  expect (captions[0], captions[1], captions[21]) == ("Once LATE, TASK", "Once ZILLS", "Once AILLS")
}

// A browser puts off writing its texts to disk, and telling other tabs of them, but not its files.
fn texts_of(tab: BrowserTab) -> Map<Text, Text?> {
  Map.of(tab.stored_keys(:local), key => (key, tab.stored(:local, key)))
}

fn undo_texts_since(tab: BrowserTab, earlier: Map<Text, Text?>) {
  for key in tab.stored_keys(:local) {
    tab.store(:local, key, earlier.get(key) else none, is_heard: false)
  }
}

test "a dream outlasts a browser that's killed just after it" {
  tab = open_tab("/?night=2")
  on_disk = texts_of(tab)
  say(tab, "tk ke")
  undo_texts_since(tab, on_disk)
  tab.reload()
  tab.click("Dreams")
  expect text_of(tab, "figcaption") == "Once LATE, TASK"
}

test "a tab that hasn't yet heard of another's dream doesn't save over it" {
  first = open_tab("/?night=2")
  second = open_tab("/?night=3")
  heard = texts_of(second)
  say(first, "tk ke")
  undo_texts_since(second, heard)
  say(second, "eu mp os")
  first.reload()
  first.click("Dreams")
  expect text_of(first, "figcaption") == "Once MEMO, DESK | Once LATE, TASK"
}

// Three ways to clear a night, of which the first two earn the same dream.
table Way | night: Int | mutters: Str | words: Str    | is_deep: Bool {
  light   | 2          | "tx xk ke"   | "LAKE | EASE" | false
  deep    | 2          | "tk ke"      | "LAKE | EASE" | true
  other   | 3          | "eu mp os"   | "PUPS | DUSK" | true
}

type Mishap = nothing | killed | unheard

test "every dream is kept at its best, whichever tab earns it and whatever befalls the browser" {
  set_time_limit(120s)
  var rng = random.new(each(0..12))
  tabs = [open_tab("/"), open_tab("/")]
  var is_deep = Map<Text, Bool>()
  for _ in 0..4 {
    (tab, way, mishap) = (tabs[rng.below(2)], Way.all[rng.below(3)], Mishap.all[rng.below(3)])
    tab.visit("/?night={way.night}")
    earlier = texts_of(tab)
    say(tab, way.mutters)
    is_deep[way.words] = way.is_deep or is_deep.get(way.words) == true
    if mishap != :nothing { undo_texts_since(tab, earlier) }
    if mishap == :killed {
      for each_tab in tabs { each_tab.reload() }
    }
  }

  for tab in tabs {
    tab.click("Dreams")
    expect text_of(tab, ".gallery .figment") == is_deep.keys().reversed().join(" | ")
    expect tab.count(css(".gallery .aurora")) == is_deep.count((_, deep) => deep)
  }
}

test "a dream from an earlier version is bettered in its place, and that diary is left as it was" {
  tab = open_blank_tab()
  entries = [saved_entry("BILLS", "BX XH", solution: "BH"), saved_entry("ZILLS", "ZH")]
  store_diary(tab, entries)
  tab.visit("/?night=BILLS")
  tab.click("Dreams")
  expect tab.is_visible("2 dreams so far, 1 from a deep sleep.")
  tab.click("Close")

  say(tab, "bh")
  tab.click("Dreams")
  expect tab.is_visible("2 dreams so far, 2 from a deep sleep.")
  expect text_of(tab, "figcaption") == "Once ZILLS | Once BILLS"
  expect tab.stored(:local, diary_key) == saved_diary(entries)
}

test "a saved win is read, though the one beside it is damaged" {
  tab = open_tab("/")
  cut_off = saved_record(guilt).bytes[..26]
  tab.store_file("{record_key}-a", cut_off)
  tab.store_file("{record_key}-b", saved_record(saved_entry("BILLS", "BH"), number: 1).bytes)
  tab.reload()
  tab.click("Dreams")
  expect text_of(tab, "figcaption") == "Once BILLS"
}

test "the player is told if there's no room for a dream, and it's saved with the next" {
  tab = open_tab("/?night=2")
  tab.set_storage_full(true)
  say(tab, "tk ke")
  expect tab.has_text(css("[role=alert]"), "couldn't be saved")
  tab.click("Fall asleep")
  tab.set_storage_full(false)
  tab.click("Next night")
  say(tab, "eu mp os")
  tab.reload()
  tab.click("Dreams")
  expect text_of(tab, "figcaption") == "Once MEMO, DESK | Once LATE, TASK"
}

test "a dream outlasts the cat's advice to go back" {
  tab = open_tab("/?night=2")
  say(tab, "tk ke")
  tab.visit("/?night=1")
  say(tab, "lb")
  tab.click("Ask the cat")
  expect text_of(tab, ".narration") == "The cat sees no way from here. Take back 1 mutter."
  for _ in 0..2 {
    tab.click("Dreams")
    expect tab.is_visible("1 dream so far, 1 from a deep sleep.")
    expect text_of(tab, ".gallery .figment") == "LAKE | EASE"
    tab.reload()
  }
}

// Everything that a player can do, in errands that each begin at the start of night 2.
type Errand = fiddle | lose | ask_the_cat | win_again | browse | switch_sound | own_worries | roam

fn run_errand(tab: BrowserTab, errand: Errand) {
  match errand {
    :fiddle => {
      for label in ["T in LATE", "X", "Erase", "K", "Mutter", "Take back"] { tab.click(label) }
    }
    :lose => say(tab, "tx xy yz")
    :ask_the_cat => {
      tab.press("?")
      say(tab, "al")
      tab.press("?")
    }
    :win_again => {
      say(tab, "tx xk ke")
      for label in ["Fall asleep", "Copy a link to this night", "Dream it differently"] {
        tab.click(label)
      }
    }
    :browse => {
      for label in ["Nights", "Dreams", "Gentle words", "How to play", "What LATE could become"] {
        tab.click(label)
        tab.press("escape")
      }
    }
    :switch_sound => {
      for label in ["Turn sound on", "Turn sound off"] { tab.click(label) }
    }
    :own_worries => {
      tab.click("Nights")
      for worries in ["moon", "cough kids fever work", "rent boss"] {
        tab.type("Your worries", worries)
        tab.press("enter")
        wait(1s)
      }

      tab.back()
    }
    :roam => {
      for address in ["/", "/?night=15", "/?night=2027-01-08", "/?night=2"] { tab.visit(address) }
    }
  }

  tab.click("Start over")
}

test "nothing that the player does loses or changes a dream, in whatever order they do it" {
  set_time_limit(120s)
  var rng = random.new(each(0..3))
  tab = open_tab("/?night=3")
  store_diary(tab, [saved_entry("BILLS", "BH")])
  say(tab, "eu mp os")
  tab.visit("/?night=2")
  say(tab, "tk ke")
  tab.click("Start over")

  for errand in rng.sample(Errand.all, Errand.all.size) {
    run_errand(tab, errand)
    expect_three_deep_dreams(tab)
  }

  tab.reload()
  expect_three_deep_dreams(tab)
}

fn expect_three_deep_dreams(tab: BrowserTab) {
  tab.click("Dreams")
  expect text_of(tab, ".gallery .figment") == "LAKE | EASE | PUPS | DUSK | HILLS"
  expect tab.count(css(".gallery .aurora")) == 3
  tab.click("Close")
}

// Wins from before QUILT and six more words turned gentle. Each spells one of those on its way: as
// a worry, in the player's mutters or in the night's solution.
table EarlyWin | worries: Str | solution: Str | mutters: Str  | words: Str     | is_deep: Bool {
  past_quilt   | "GUILT"      | "GQ TL"       | "GQ TL"       | "QUILL"        | true
  around_quilt | "GUILT"      | "GQ TL"       | "TL GQ"       | "QUILL"        | true
  in_company   | "GUILT TAKE" | "TL GQ"       | "GQ TL"       | "QUILL | LAKE" | true
  past_beds    | "FEDS"       | "FS EU"       | "FB DE"       | "BEES"         | true
  past_dream   | "CREAM"      | "CG RL"       | "CD DG RL"    | "GLEAM"        | false
  past_poems   | "POETS"      | "EO TL"       | "TM EO ML"    | "POOLS"        | false
  past_beach   | "LEACH"      | "LP HE"       | "LB BP HE"    | "PEACE"        | false
  from_river   | "RIVER"      | "RT IR EA VE" | "RT IR EA VE" | "TREAT"        | true
  from_toast   | "TOAST"      | "OR AO SU"    | "OR AO SU"    | "TROUT"        | true
}

fn open_with(win: EarlyWin, keeping: Keeping) -> BrowserTab {
  tab = open_tab("/")
  entry = saved_entry(win.worries, win.mutters, solution: win.solution)
  keeping.store(tab, keeping.saved(entry).bytes)
  tab.reload()
  tab
}

test "a dream from the first gentle list keeps its worries, its words and its depth" {
  win = each(EarlyWin.all)
  tab = open_with(win, each(Keeping.all))
  tab.click("Dreams")
  expect tab.is_visible("1 dream so far, {Int(win.is_deep)} from a deep sleep.")
  expect text_of(tab, ".gallery .figment") == win.words
  expect text_of(tab, "figcaption") == "Once {win.worries.replace(" ", ", ")}"
}

test "the same first mutter leads to a quill in an early dream, and to a quilt in a new one" {
  tab = open_with(:past_quilt, each(Keeping.all))
  tab.visit("/?night=GUILT")
  say(tab, "gq")
  tab.reload()
  tab.click("Dreams")
  expect tab.is_visible("2 dreams so far, 2 from a deep sleep.")
  expect text_of(tab, ".gallery .figment") == "QUILT | QUILL"
  tab.click("Close")
  tab.click("Gentle words")
  expect text_of(tab, "mark") == "QUILL | QUILT"
}

test "an early dream stays deep, though its mutters would now earn a light sleep" {
  tab = open_with(:past_quilt, each(Keeping.all))
  tab.visit("/?night=GUILT")
  say(tab, "tl gq")
  tab.click("Fall asleep")
  expect tab.is_visible("A light sleep")
  tab.reload()
  tab.click("Dreams")
  expect tab.is_visible("1 dream so far, 1 from a deep sleep.")
  expect text_of(tab, ".gallery .figment") == "QUILL"
}

test "a new word that has left hears no more mutters when its dream is read back" {
  tab = open_tab("/?night=GUILT-TAKE")
  say(tab, "gq tl")
  tab.reload()
  tab.click("Dreams")
  expect text_of(tab, ".gallery .figment") == "QUILT | LAKE"
}

const damage_notice = "Some of your saved dreams can't be read."

// What Dreams says above its pictures, on a new visit.
fn top_of_dreams(tab: BrowserTab) -> Text {
  tab.reload()
  expect tab.count(css(".toast")) == 0
  tab.click("Dreams")
  text_of(tab, "dialog .contents p")
}

const guilt = saved_entry("GUILT", "GQ", edition: "second")

// It can be read, but its mutter doesn't clear its night.
const not_a_win = saved_entry("GUILT", "GX", solution: "GQ", edition: "second")

test "Dreams says that a save is damaged, until it's put back" {
  tab = open_tab("/")
  say(tab, "bh dt hn ie pe")
  saved = saved_record(guilt, number: 1)
  damaged = each(saved_record(not_a_win, number: 1), saved.replace(`"entry":{`, "?"))
  tab.store_file(record_key, damaged.bytes)
  expect top_of_dreams(tab) == "{damage_notice} | 1 dream so far, 0 from a deep sleep."
  expect tab.stored_file(record_key)?.text() == damaged

  tab.store_file(record_key, saved.bytes)
  expect top_of_dreams(tab) == "2 dreams so far, 1 from a deep sleep."
}

test "Dreams says that an old diary is damaged, and not that there are no dreams" {
  tab = open_tab("/")
  expect top_of_dreams(tab) == "No dreams yet. Empty the room, and the first will be kept here."
  tab.store(:local, diary_key, "not a diary")
  expect top_of_dreams(tab) == damage_notice
  expect tab.stored(:local, diary_key) == "not a diary"
}

// What can befall one byte of a save.
type Slip = overwritten | nudged | not_text | dropped | cut_off

fn slipped(saved: [u8], at: Int, slip: Slip) -> List<u8> {
  match slip {
    :overwritten => saved[..at] + ['x'] + saved[at + 1..]
    :nudged => saved[..at] + [saved[at] ^ 1] + saved[at + 1..]
    :not_text => saved[..at] + [0xff] + saved[at + 1..]
    :dropped => saved[..at] + saved[at + 1..]
    :cut_off => saved[..at]
  }
}

test "whichever byte of a save is damaged, Dreams has its dream or says that it can't be read" {
  set_time_limit(5m)
  (keeping, slip) = (each(Keeping.all), each(Slip.all))
  saved = keeping.saved(guilt)
  tab = open_tab("/")
  tab.click("Dreams")
  for at in 0..saved.size {
    keeping.store(tab, slipped(saved.bytes, at, slip))
    shown = text_of(tab, "dialog .contents p, .gallery .figment")
    expect shown == damage_notice or shown == "1 dream so far, 1 from a deep sleep. | QUILT"
  }
}

test "an entry that isn't a win is owned up to, beside others of the same worries" {
  tab = open_tab("/?night=GUILT")
  store_diary(tab, each([guilt, not_a_win], [not_a_win, guilt]))
  say(tab, "gq")
  expect top_of_dreams(tab) == "{damage_notice} | 1 dream so far, 1 from a deep sleep."
}

test "a damaged diary that the first version set aside is owned up to" {
  tab = open_tab("/")
  store_diary(tab, [guilt])
  expect top_of_dreams(tab) == "1 dream so far, 1 from a deep sleep."
  tab.store(:local, "{diary_key}.unread", "not a diary")
  expect top_of_dreams(tab) == "{damage_notice} | 1 dream so far, 1 from a deep sleep."
}

test "neither an empty diary nor a dream that was earned twice is damage" {
  tab = open_tab("/?night=2")
  store_diary(tab, [])
  expect top_of_dreams(tab).starts_with("No dreams yet.")
  tab.click("Close")
  say(tab, "tx xk ke")
  tab.click("Start over")
  say(tab, "tk ke")
  expect top_of_dreams(tab) == "1 dream so far, 1 from a deep sleep."
}
