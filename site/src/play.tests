import test_tabs { BrowserTab, css, open_tab, wait }
import ./lasting_storage { FakeLastingStorage, LastingStorage }
import ./player { go_to_night, let_in, pin, pin_in_place, say, text_of }

with test_tabs, LastingStorage = FakeLastingStorage {}

// A game that the cat has to think about. In a test, any thought takes 10 ms.
fn open_hard_game() -> BrowserTab {
  tab = open_tab("/?night=RENT-FLU-EMAIL-NEWS")
  wait(1s)
  say(tab, "rm")
  tab
}

fn expect_thinking(tab: BrowserTab) { expect text_of(tab, ".narration") == "The cat is thinking…" }

test "the cat finds a way on that takes a long search, and leads all the way to sleep" {
  set_time_limit(120s)
  tab = open_hard_game()
  for _ in 0..7 {
    tab.click("Ask the cat")
    wait(1s)
    expect text_of(tab, ".narration").starts_with("The cat would try this.")
    tab.press("enter")
  }

  expect player.waiting(tab) == "" and text_of(tab, ".narration") == "That took 8 mutters."
}

test "taking a mutter back drops the cat's question" {
  set_time_limit(120s)
  tab = open_hard_game()
  tab.click("Ask the cat")
  expect_thinking(tab)
  tab.click("Take back")
  wait(1h)
  expect text_of(tab, ".narration") == "Pick a letter from one of the worries, or type it."
  expect text_of(tab, ".blank") == "? | ?" and text_of(tab, ".count") == "8 mutters left"
}

type Departure = choose | choose_from_worry | erase | mutter | take_back | start_over | other_night

fn depart(tab: BrowserTab, departure: Departure) {
  match departure {
    :choose => tab.press("x")
    :choose_from_worry => tab.click("U in FLU")
    :erase => tab.press("backspace")
    :mutter => tab.click("Mutter")
    :take_back => tab.press("ctrl+z")
    :start_over => tab.click("Start over")
    :other_night => go_to_night(tab, 2)
  }
}

test "however the player walks away from the cat, it's as if they had never asked" {
  set_time_limit(120s)
  departure = each(Departure.all)
  (asker, other) = (open_hard_game(), open_hard_game())
  for tab in [asker, other] {
    tab.press("f")
    tab.press("e")
  }

  asker.press("?")
  expect_thinking(asker)
  for tab in [asker, other] { depart(tab, departure) }
  expect asker.screen() == other.screen()
  wait(1h)
  expect asker.screen() == other.screen()
}

test "neither asking again nor opening a dialog puts off the cat's answer" {
  set_time_limit(120s)
  tab = open_hard_game()
  tab.press("?")
  wait(6ms)
  tab.press("?")
  tab.click("Nights")
  tab.type("Your worries", "tax")
  expect_thinking(tab)
  wait(6ms)
  expect tab.is_focused("Your worries")
  tab.click("Close")
  expect text_of(tab, ".narration").starts_with("The cat would try this.")
}

test "leaving for a link that's still being checked drops the cat's question" {
  set_time_limit(120s)
  tab = open_tab("/?night=PAIN-PRICE-VISA-FLU")
  let_in(tab, "rent flu email news")
  wait(1s)
  say(tab, "rm")
  tab.press("?")
  expect_thinking(tab)
  tab.back()
  tab.forward()
  wait(1h)
  expect text_of(tab, ".narration") == "Still here: MENT, FLU, EMAIL, and NEWS."
}

fn ask(tab: BrowserTab) -> Text {
  tab.click("Ask the cat")
  wait(1s)
  text_of(tab, ".narration")
}

test "following the cat ends on every pin, even if that costs the deep sleep" {
  tab = open_tab("/")
  pin(tab, "BILLS", "HILLS")
  pin(tab, "DEBT", "NEST")
  pin(tab, "DRIP", "SHIP")
  expect text_of(tab, ".pin-count") == "Your pins take 5 mutters."
  for _ in 0..5 {
    expect ask(tab).starts_with("The cat would try this.")
    tab.press("enter")
  }

  tab.click("Fall asleep")
  expect tab.is_visible("A light sleep") and text_of(tab, ".figment") == "HILLS | NEST | SHIP"
}

test "the cat names the pins from the left, as far as the first that leaves no way" {
  tab = open_tab("/")
  pin(tab, "BILLS", "BLOOM")
  expect text_of(tab, ".pin-count") == "Your pins take 3 mutters."
  expect ask(tab) == "The cat sees no way to BLOOM from here. Try another pin."
  expect text_of(tab, ".blank") == "? | ?"

  pin(tab, "BILLS", "ROLLS")
  pin(tab, "DEBT", "BEAM")
  expect text_of(tab, ".pin-count") == "Your pins take 5 mutters."
  expect ask(tab) == "The cat sees no way to ROLLS and BEAM from here. Try another pin."
  expect text_of(tab, ".blank") == "? | ?"

  pin(tab, "DRIP", "CAMP")
  expect text_of(tab, ".pin-count") == "Your pins can't be reached with the mutters left."
  expect ask(tab) == "The cat sees no way to ROLLS and BEAM from here. Try another pin."
  expect text_of(tab, ".blank") == "? | ?"
}

test "two worries that are spelled the same can only reach the same pin" {
  tab = open_tab("/?night=BILLS-BILLS")
  expect text_of(tab, ".count") == "2 mutters left"
  pin_in_place(tab, 1, "HILLS")
  pin_in_place(tab, 2, "BELLS")
  expect text_of(tab, ".pin-count") == "Your pins can't be reached with the mutters left."
  expect ask(tab) == "The cat sees no way to HILLS and BELLS from here. Try another pin."

  pin_in_place(tab, 2, "HILLS")
  expect text_of(tab, ".pin-count") == "Your pins take 1 mutter."
  expect ask(tab).starts_with("The cat would try this.") and text_of(tab, ".blank") == "B | H"
}

test "the cat passes over a broken pin" {
  tab = open_tab("/?night=2")
  pin(tab, "LATE", "CAKE")
  pin(tab, "TASK", "EASE")
  say(tab, "tk")
  expect ask(tab) == "The cat would try this. EASE would wander off."
  expect text_of(tab, ".blank") == "K | E"
}

test "if the room can't be emptied at all, the cat says to go back, whatever is pinned" {
  tab = open_tab("/")
  pin(tab, "DEBT", "TENT")
  say(tab, "lb")
  expect ask(tab) == "The cat sees no way from here. Take back 1 mutter."
}

test "pinning or unpinning drops the cat's advice, and leaves the blanks" {
  tab = open_tab("/")
  for _ in 0..2 {
    expect ask(tab).starts_with("The cat would try this.")
    blanks = text_of(tab, ".blank")
    pin_in_place(tab, 3, "TREE")
    expect not text_of(tab, ".narration").starts_with("The cat")
    expect text_of(tab, ".blank") == blanks and not blanks.has('?')
  }
}

test "pinning drops the cat's question" {
  set_time_limit(120s)
  tab = open_hard_game()
  tab.click("Ask the cat")
  expect_thinking(tab)
  pin(tab, "FLU", "ELM")
  wait(1h)
  expect text_of(tab, ".narration") == "Still here: MENT, FLU, EMAIL, and NEWS."
  expect text_of(tab, ".blank") == "? | ?"
  expect text_of(tab, ".pin-count") == "Your pins take 2 mutters."
}

test "the cat finds its way to the words of the second edition, pinned or not" {
  tab = open_tab("/?night=LIVER-ROAST")
  if each(false, true) { pin(tab, "ROAST", "TOAST") }

  // The night's own solution no longer works after this, so the cat has to search.
  say(tab, "lx")
  for _ in 0..2 {
    expect ask(tab).starts_with("The cat would try this.")
    tab.press("enter")
  }

  tab.click("Fall asleep")
  expect text_of(tab, ".figment") == "RIVER | TOAST"
}
