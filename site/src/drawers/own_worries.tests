import test_tabs { BrowserTab, css, open_tab, wait }
import ../lasting_storage { FakeLastingStorage, LastingStorage }
import ../player { go_to_night, let_in, say, sleep_deeply, text_of, waiting }

with test_tabs, LastingStorage = FakeLastingStorage {}

test "your own worries make a night, which can be sent to a friend" {
  tab = open_tab("/")
  let_in(tab, "rent, boss")
  expect waiting(tab) == "RENT BOSS" and text_of(tab, ".count") == "3 mutters left"

  say(tab, "rt bm")
  tab.click("Fall asleep")
  expect text_of(tab, ".figment") == "TENT | MOSS"
  tab.click("Copy a link to this night")
  expect (tab.copied() else "").ends_with("/?night=RENT-BOSS")
  expect waiting(open_tab("/?night=RENT-BOSS", browser: "friend")) == "RENT BOSS"
}

test "worries that won't do are explained, and the game stays as it was" {
  tab = open_tab("/")
  say(tab, "bh")
  tab.click("Nights")
  tab.click("Let them in")
  expect text_of(tab, "form p") == "Nothing on your mind? Name at least one worry."
  tab.type("Your worries", "tax moon")
  expect text_of(tab, "form p") == ""
  tab.press("enter")
  expect text_of(tab, "form p") == "MOON is gentle already."
  tab.type("Your worries", "rent toast")
  tab.press("enter")
  expect text_of(tab, "form p") == "TOAST is gentle already."
  tab.click("Close")
  expect waiting(tab) == "DEHT DRIP"
}

test "the form gives the first problem from the left" {
  (worries, problem) = each(
    ("moon tax tax tax tax", "MOON is gentle already."),
    ("tax tax tax tax moon", "There's only room for 4."),
    ("tooth stress", "No gentle word repeats its letters as TOOTH does. Try another."),
    ("stress tooth", "“stress” won't fit. A worry has three to five letters, from A to Z."),
  )

  tab = open_tab("/")
  let_in(tab, worries)
  expect text_of(tab, "form p") == problem
}

test "the same worries, however they're written, go on with their game" {
  tab = open_tab("/?night=rent,boss")
  say(tab, "rt")
  let_in(tab, "Rent-Boss")
  expect tab.address() == "/?night=RENT-BOSS"
  expect waiting(tab) == "BOSS" and text_of(tab, ".count") == "2 mutters left"
}

test "a link can't bring in a line that has no solution" {
  tab = open_tab("/?night=TAX-ZZZ")
  expect waiting(tab) == "BILLS DEBT DRIP" and tab.count(css(".toast")) == 1
}

test "letting in the worries that you're dreaming of starts their night again" {
  tab = open_tab("/?night=RENT-BOSS")
  say(tab, "rt bm")
  tab.click("Fall asleep")
  let_in(tab, "rent boss")
  expect waiting(tab) == "RENT BOSS"
}

test "worries that take eight mutters are let in" {
  set_time_limit(120s)
  tab = open_tab("/")
  let_in(tab, "crack cough lost")
  wait(1s)
  expect waiting(tab) == "CRACK COUGH LOST" and text_of(tab, ".count") == "9 mutters left"
  sleep_deeply(tab, "ch hs ky lb ro un sa ap")
  expect text_of(tab, ".figment") == "POPPY | SONGS | BOAT"
}

test "words that share most of their letters are let in" {
  set_time_limit(5m)
  tab = open_tab("/")
  let_in(tab, "liars alert dates alter")
  wait(1s)
  expect text_of(tab, ".count") == "10 mutters left"
  sleep_deeply(tab, "dc ie lp tk as ea pt rw kr")
  expect text_of(tab, ".figment") == "PEARS | SPARK | CAKES | STRAW"
}

test "a link that takes a long search opens its night" {
  set_time_limit(120s)
  tab = open_tab("/?night=PAIN-PRICE-VISA-FLU")
  wait(1s)
  expect tab.count(css(".toast")) == 0 and text_of(tab, ".count") == "8 mutters left"
  sleep_deeply(tab, "ae fe ia nl re um ve")
  expect text_of(tab, ".figment") == "PEAL | PEACE | EASE | ELM"
}

test "worries that can't be cleared are refused, and the game stays as it was" {
  set_time_limit(120s)
  tab = open_tab("/?night=2")
  say(tab, "tk")
  let_in(tab, "cough kids fever work")
  wait(1s)
  expect text_of(tab, "form p") == "Those can't be cleared in nine mutters. Try leaving one out."
  tab.click("Close")
  expect waiting(tab) == "KASK" and text_of(tab, ".count") == "2 mutters left"
}

// In a test, any thought takes 10 ms.
test "worries that take all nine mutters are let in after one search, however often you ask" {
  set_time_limit(5m)
  tab = open_tab("/")
  let_in(tab, "noise lost fuel ache")
  wait(6ms)
  tab.click("Let them in")
  expect text_of(tab, "form p") == "Thinking about those…"
  wait(6ms)
  expect text_of(tab, ".count") == "10 mutters left"
  expect tab.address() == "/?night=NOISE-LOST-FUEL-ACHE"
  sleep_deeply(tab, "io lh ng es ui cu ac hb sa")
  expect text_of(tab, ".figment") == "GOOSE | BOAT | FISH | CUBS"
}

test "closing the dialog drops the form's question" {
  set_time_limit(5m)
  tab = open_tab("/?night=2")
  say(tab, "tk")
  let_in(tab, "noise lost fuel ache")
  tab.click("Close")
  wait(1h)
  expect text_of(tab, "hgroup .eyebrow") == "Night 2 of 14" and tab.address() == "/?night=2"
  expect text_of(tab, ".count") == "2 mutters left"
}

type Departure = type_more | escape | reopen | other_night

fn depart(tab: BrowserTab, departure: Departure) {
  match departure {
    :type_more => tab.press_in("Your worries", "s")
    :escape => tab.press("escape")
    :reopen => {
      tab.click("Close")
      tab.click("Nights")
    }
    :other_night => tab.click(css("a[href='?night=3']"))
  }
}

test "however the player walks away from the form, it's as if they had never asked" {
  set_time_limit(120s)
  (worries, departure) = (each("pain price visa flu", "cough kids fever work"), each(Departure.all))
  (asker, other) = (open_tab("/"), open_tab("/"))
  let_in(asker, worries)
  expect text_of(asker, "form p") == "Thinking about those…"
  other.click("Nights")
  other.type("Your worries", worries)
  for tab in [asker, other] { depart(tab, departure) }
  wait(1h)
  expect asker.screen() == other.screen()
}

test "the room shows no night while a link is checked, and none can be played unseen" {
  set_time_limit(120s)
  tab = open_tab("/?night=COUGH-KIDS-FEVER-WORK")
  say(tab, "bh")
  expect text_of(tab, "main h2") == "Thinking…" and tab.count(css(".word, .count, .toast")) == 0
  tab.click("Nights")
  expect tab.count(css("[aria-current]")) == 0
  tab.click("Close")

  wait(1s)
  expect tab.has_text(css(".toast"), "That link doesn't lead to a night that can be cleared")
  expect waiting(tab) == "BILLS DEBT DRIP" and text_of(tab, ".count") == "5 mutters left"
}

test "going to another night drops a link's question" {
  set_time_limit(120s)
  tab = open_tab("/?night={each("PAIN-PRICE-VISA-FLU", "COUGH-KIDS-FEVER-WORK")}")
  (number, worries) = each((1, "BILLS DEBT DRIP"), (2, "LATE TASK"))
  expect text_of(tab, "main h2") == "Thinking…"
  go_to_night(tab, number)
  expect waiting(tab) == worries
  wait(1s)
  expect waiting(tab) == worries and tab.count(css(".toast")) == 0
}

test "Back to a hard link hides the dream in hand until the link's night opens" {
  set_time_limit(120s)
  tab = open_tab("/?night=PAIN-PRICE-VISA-FLU")
  go_to_night(tab, 2)
  sleep_deeply(tab, "tk ke")
  expect text_of(tab, ".figment") == "LAKE | EASE"
  tab.back()
  expect text_of(tab, "main h2") == "Thinking…"
  wait(1s)
  expect waiting(tab) == "PAIN PRICE VISA FLU"
}
