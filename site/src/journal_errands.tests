// Nothing that the player does loses or changes a dream.
import random
import test_tabs { BrowserTab, css, open_tab, wait }
import ./lasting_storage { FakeLastingStorage, LastingStorage }
import ./old_saves { saved_entry, store_diary }
import ./player { say, text_of }

with test_tabs, LastingStorage = FakeLastingStorage {}

test "a dream outlasts the cat's advice to go back" {
  tab = open_tab("/?night=2")
  say(tab, "tk ke")
  tab.visit("/?night=1")
  say(tab, "lb")
  tab.click("Ask the cat")
  expect text_of(tab, ".narration") == "The cat sees no way from here. Take back 1 mutter."
  for _ in 0..2 {
    tab.click("Dreams")
    expect tab.is_visible("1 dream so far, 1 from a deep sleep.")
    expect text_of(tab, ".gallery .figment") == "LAKE | EASE"
    tab.reload()
  }
}

// Everything that a player can do, in errands that each begin at the start of night 2.
type Errand = fiddle | lose | ask_the_cat | win_again | browse | switch_sound | own_worries | roam

fn run_errand(tab: BrowserTab, errand: Errand) {
  match errand {
    :fiddle => {
      for label in ["T in LATE", "X", "Erase", "K", "Mutter", "Take back"] { tab.click(label) }
    }
    :lose => say(tab, "tx xy yz")
    :ask_the_cat => {
      tab.press("?")
      say(tab, "al")
      tab.press("?")
    }
    :win_again => {
      say(tab, "tx xk ke")
      for label in ["Fall asleep", "Copy a link to this night", "Dream it differently"] {
        tab.click(label)
      }
    }
    :browse => {
      for label in ["Nights", "Dreams", "Gentle words", "How to play", "What LATE could become"] {
        tab.click(label)
        tab.press("escape")
      }
    }
    :switch_sound => {
      for label in ["Turn sound on", "Turn sound off"] { tab.click(label) }
    }
    :own_worries => {
      tab.click("Nights")
      for worries in ["moon", "cough kids fever work", "rent boss"] {
        tab.type("Your worries", worries)
        tab.press("enter")
        wait(1s)
      }

      tab.back()
    }
    :roam => {
      for address in ["/", "/?night=15", "/?night=2027-01-08", "/?night=2"] { tab.visit(address) }
    }
  }

  tab.click("Start over")
}

test "nothing that the player does loses or changes a dream, in whatever order they do it" {
  set_time_limit(120s)
  var rng = random.new(each(0..3))
  tab = open_tab("/?night=3")
  store_diary(tab, [saved_entry("BILLS", "BH")])
  say(tab, "eu mp os")
  tab.visit("/?night=2")
  say(tab, "tk ke")
  tab.click("Start over")

  for errand in rng.sample(Errand.all, Errand.all.size) {
    run_errand(tab, errand)
    expect_three_deep_dreams(tab)
  }

  tab.reload()
  expect_three_deep_dreams(tab)
}

fn expect_three_deep_dreams(tab: BrowserTab) {
  tab.click("Dreams")
  expect text_of(tab, ".gallery .figment") == "LAKE | EASE | PUPS | DUSK | HILLS"
  expect tab.count(css(".gallery .aurora")) == 3
  tab.click("Close")
}
