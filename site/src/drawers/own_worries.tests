import test_tabs { BrowserTab, css, open_tab, wait }
import ../player { say, text_of, waiting }

with test_tabs

test "your own worries make a night, which can be sent to a friend" {
  tab = open_tab("/")
  tab.click("Nights")
  tab.type("Your worries", "rent, boss")
  tab.click("Let them in")
  expect waiting(tab) == "RENT BOSS" and text_of(tab, ".count") == "3 mutters left"

  say(tab, "rt bm")
  tab.click("Fall asleep")
  expect text_of(tab, ".figment") == "TENT | MOSS"
  tab.click("Copy a link to this night")
  expect (tab.copied() else "").ends_with("/?night=RENT-BOSS")
  expect waiting(open_tab("/?night=RENT-BOSS", browser: "friend")) == "RENT BOSS"
}

test "worries that won't do are explained, and the game stays as it was" {
  tab = open_tab("/")
  say(tab, "bh")
  tab.click("Nights")
  tab.click("Let them in")
  expect text_of(tab, "form p") == "Nothing on your mind? Name at least one worry."
  tab.type("Your worries", "tax moon")
  expect text_of(tab, "form p") == ""
  tab.press("enter")
  expect text_of(tab, "form p") == "MOON is gentle already."
  tab.click("Close")
  expect waiting(tab) == "DEHT DRIP"
}

test "a link can't bring in a line that has no solution" {
  tab = open_tab("/?night=TAX-ZZZ")
  expect waiting(tab) == "BILLS DEBT DRIP" and tab.count(css(".toast")) == 1
}

test "letting in the worries that you're dreaming of starts their night again" {
  tab = open_tab("/?night=RENT-BOSS")
  say(tab, "rt bm")
  tab.click("Fall asleep")
  tab.click("Nights")
  tab.type("Your worries", "rent boss")
  tab.click("Let them in")
  expect waiting(tab) == "RENT BOSS"
}

fn let_in(tab: BrowserTab, worries: Str) {
  tab.click("Nights")
  tab.type("Your worries", worries)
  tab.click("Let them in")
}

fn expect_deep_sleep(tab: BrowserTab, mutters: Str, words: Str) {
  say(tab, mutters)
  tab.click("Fall asleep")
  expect tab.is_visible("A deep sleep") and text_of(tab, ".figment") == words
}

test "worries that take a long search are let in" {
  set_time_limit(120s)
  tab = open_tab("/")
  let_in(tab, "crack cough lost")
  wait(1s)
  expect waiting(tab) == "CRACK COUGH LOST" and text_of(tab, ".count") == "9 mutters left"
  expect_deep_sleep(tab, "ch hs ky lb ro un sa ap", "POPPY | SONGS | BOAT")
}

test "a link that takes a long search opens its night" {
  set_time_limit(120s)
  tab = open_tab("/?night=PAIN-PRICE-VISA-FLU")
  wait(1s)
  expect tab.count(css(".toast")) == 0 and text_of(tab, ".count") == "8 mutters left"
  expect_deep_sleep(tab, "ae fe ia nl re um ve", "PEAL | PEACE | EASE | ELM")
}
