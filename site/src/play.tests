import test_tabs { open_tab, wait }
import ./player { say, text_of }

with test_tabs

test "the cat finds a way on that takes a long search, and leads all the way to sleep" {
  set_time_limit(120s)
  tab = open_tab("/?night=RENT-FLU-EMAIL-NEWS")
  wait(1s)
  say(tab, "rm")
  for _ in 0..7 {
    tab.click("Ask the cat")
    wait(1s)
    expect text_of(tab, ".narration").starts_with("The cat would try this.")
    tab.press("enter")
  }

  expect player.waiting(tab) == "" and text_of(tab, ".narration") == "That took 8 mutters."
}
