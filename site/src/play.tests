import test_tabs { BrowserTab, css, open_tab, wait }
import ./player { say, text_of }

with test_tabs

// A game that the cat has to think about. In a test, any thought takes 10 ms.
fn open_hard_game() -> BrowserTab {
  tab = open_tab("/?night=RENT-FLU-EMAIL-NEWS")
  wait(1s)
  say(tab, "rm")
  tab
}

fn expect_thinking(tab: BrowserTab) { expect text_of(tab, ".narration") == "The cat is thinking…" }

test "the cat finds a way on that takes a long search, and leads all the way to sleep" {
  set_time_limit(120s)
  tab = open_hard_game()
  for _ in 0..7 {
    tab.click("Ask the cat")
    wait(1s)
    expect text_of(tab, ".narration").starts_with("The cat would try this.")
    tab.press("enter")
  }

  expect player.waiting(tab) == "" and text_of(tab, ".narration") == "That took 8 mutters."
}

test "taking a mutter back drops the cat's question" {
  set_time_limit(120s)
  tab = open_hard_game()
  tab.click("Ask the cat")
  expect_thinking(tab)
  tab.click("Take back")
  wait(1h)
  expect text_of(tab, ".narration") == "Pick a letter from one of the worries, or type it."
  expect text_of(tab, ".blank") == "? | ?" and text_of(tab, ".count") == "8 mutters left"
}

type Departure = choose | choose_from_worry | erase | mutter | take_back | start_over | other_night

fn depart(tab: BrowserTab, departure: Departure) {
  match departure {
    :choose => tab.press("x")
    :choose_from_worry => tab.click("U in FLU")
    :erase => tab.press("backspace")
    :mutter => tab.click("Mutter")
    :take_back => tab.press("ctrl+z")
    :start_over => tab.click("Start over")
    :other_night => {
      tab.click("Nights")
      tab.click(css("a[href='?night=2']"))
    }
  }
}

test "however the player walks away from the cat, it's as if they had never asked" {
  set_time_limit(120s)
  departure = each(Departure.all)
  (asker, other) = (open_hard_game(), open_hard_game())
  for tab in [asker, other] {
    tab.press("f")
    tab.press("e")
  }

  asker.press("?")
  expect_thinking(asker)
  for tab in [asker, other] { depart(tab, departure) }
  expect asker.screen() == other.screen()
  wait(1h)
  expect asker.screen() == other.screen()
}

test "neither asking again nor opening a dialog puts off the cat's answer" {
  set_time_limit(120s)
  tab = open_hard_game()
  tab.press("?")
  wait(6ms)
  tab.press("?")
  tab.click("Nights")
  tab.type("Your worries", "tax")
  expect_thinking(tab)
  wait(6ms)
  expect tab.is_focused("Your worries")
  tab.click("Close")
  expect text_of(tab, ".narration").starts_with("The cat would try this.")
}

test "leaving for a link that's still being checked drops the cat's question" {
  set_time_limit(120s)
  tab = open_tab("/?night=CRACK-COUGH-LOST")
  tab.click("Nights")
  tab.type("Your worries", "rent flu email news")
  tab.press("enter")
  wait(1s)
  say(tab, "rm")
  tab.press("?")
  expect_thinking(tab)
  tab.back()
  tab.forward()
  wait(1h)
  expect text_of(tab, ".narration") == "Still here: MENT, FLU, EMAIL, and NEWS."
}
