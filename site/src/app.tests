import test_tabs { css, open_tab }
import ./lasting_storage { FakeLastingStorage }
import ./player { say, text_of, waiting }

with test_tabs, LastingStorage = FakeLastingStorage {}

test "BILLS, DEBT and a DRIP are waiting" {
  tab = open_tab("/")
  expect waiting(tab) == "BILLS DEBT DRIP"
  expect tab.count(css(".monster.cross")) == 3
  expect text_of(tab, ".count") == "5 mutters left" and tab.count(css(".unsaid")) == 5
}

test "a mutter is previewed, and then changes the whole line" {
  tab = open_tab("/")
  tab.click("B in DEBT")
  expect text_of(tab, ".tile.chosen") == "B | B"
  tab.click("H")
  expect text_of(tab, ".sentence") == "Every B becomes an H"
  expect waiting(tab) == "HILLS DEHT DRIP"
  expect text_of(tab, ".narration") == "HILLS would wander off."
  expect text_of(tab, ".count") == "5 mutters left"

  tab.double_click("Mutter")
  expect waiting(tab) == "DEHT DRIP"
  expect text_of(tab, ".farewell") == "HILLS was BILLS"
  expect text_of(tab, ".narration") == "HILLS wandered off. Still here: DEHT and DRIP."
  expect text_of(tab, ".said") == "B→H"
  expect text_of(tab, ".count") == "4 mutters left" and tab.count(css(".unsaid")) == 4
}

test "half a mutter can be changed or dropped, and can't be said" {
  tab = open_tab("/")
  tab.click("D")
  tab.click("X")
  tab.click("T")
  expect waiting(tab) == "BILLS TEBT TRIP"
  expect text_of(tab, ".narration") == "Nobody would leave yet."
  tab.press("backspace")
  tab.press("enter")
  expect text_of(tab, ".sentence") == "Every D becomes a ?"
  tab.click("P in DRIP")
  expect text_of(tab, ".sentence") == "Every P becomes a ?"
  tab.click("P")
  expect text_of(tab, ".sentence") == "Every ? becomes a ?"
  expect waiting(tab) == "BILLS DEBT DRIP" and text_of(tab, ".count") == "5 mutters left"
}

test "only a letter of a waiting word can begin a mutter" {
  tab = open_tab("/")
  expect tab.is_disabled("Z") and not tab.is_disabled("L")
  say(tab, "bh")
  expect tab.is_disabled("L")
  for key in ["l", "7", "alt+d"] { tab.press(key) }
  expect text_of(tab, ".sentence") == "Every ? becomes a ?"
}

test "the mutters run out, and can be taken back" {
  tab = open_tab("/")
  say(tab, "bh dx xy yz zq")
  expect text_of(tab, ".narration") == "QEHT and QRIP won't go. Take a mutter back, or start over."
  say(tab, "qd")
  expect waiting(tab) == "QEHT QRIP"

  tab.click("Take back")
  expect waiting(tab) == "ZEHT ZRIP" and text_of(tab, ".count") == "1 mutter left"
  tab.press("z")
  tab.press("ctrl+z")
  expect waiting(tab) == "YEHT YRIP" and text_of(tab, ".sentence") == "Every ? becomes a ?"
  tab.click("Start over")
  expect waiting(tab) == "BILLS DEBT DRIP" and text_of(tab, ".count") == "5 mutters left"
}

test "the last mutter can empty the room" {
  tab = open_tab("/")
  say(tab, "bh dt hn ie pe")
  expect waiting(tab) == "" and tab.is_visible("The room is empty.")
}

test "a worry thinks of its nearest gentle words, and follows the preview" {
  tab = open_tab("/")
  expect text_of(tab, ".worry:nth-child(1) .goal")
    == "BELLS | HILLS | MILLS | ROLLS | BLOOM | BROOK"
  expect text_of(tab, ".worry:nth-child(1) .goal:nth-of-type(4) b") == "R | O"

  say(tab, "dt")
  tab.press("i")
  tab.press("e")
  expect text_of(tab, ".granted") == "BELLS!"
  expect text_of(tab, ".goal:nth-of-type(1)") == "TENT | TREE"
}

test "a bubble opens the whole list, and typing there mutters nothing" {
  tab = open_tab("/")
  tab.click("What BILLS could become")
  expect text_of(tab, "dialog h3").starts_with("By swapping 1 letter | By swapping 2 letters")
  expect text_of(tab, ".goals:nth-of-type(1) .goal") == "BELLS | HILLS | MILLS"
  tab.press("b")
  tab.press("escape")
  expect tab.count(css("dialog")) == 0 and text_of(tab, ".sentence") == "Every ? becomes a ?"
}

test "a worry says so when it can never turn gentle" {
  tab = open_tab("/")
  say(tab, "il")
  expect text_of(tab, ".worry:nth-child(1) .bubble") == "Too tangled to turn gentle"
  expect tab.count(css(".monster.knotted")) == 1
}

test "a worry that leaves turns into a picture of its word" {
  tab = open_tab("/")
  say(tab, "ie")
  expect tab.attribute(css(".wanderer"), "data-motif") == "bell"
  tab.click("Take back")
  expect tab.count(css(".wanderer")) == 0
}

test "the cat offers a mutter without spending it, or says how far to go back" {
  tab = open_tab("/")
  tab.click("Ask the cat")
  expect text_of(tab, ".sentence") == "Every D becomes a T"
  expect text_of(tab, ".narration") == "The cat would try this. Nobody would leave yet."
  expect text_of(tab, ".count") == "5 mutters left"
  tab.press("enter")

  say(tab, "il bx")
  tab.press("?")
  expect text_of(tab, ".narration") == "The cat sees no way from here. Take back 2 mutters."
  tab.click("Take back")
  expect text_of(tab, ".narration") == "Still here: BLLLS, TEBT, and TRLP."
}

test "the cat isn't credited with a mutter that the player has changed" {
  tab = open_tab("/")
  tab.click("Ask the cat")
  tab.press("x")
  expect text_of(tab, ".narration") == "Nobody would leave yet."
}

test "the help gives the rules and the keys" {
  tab = open_tab("/")
  tab.click("How to play")
  expect tab.is_visible("Gentle words wander off") and tab.is_visible("Ask the cat for a hint")
  expect tab.is_visible("Pin a plan")
}

test "Enter still says the mutter after a stray click" {
  tab = open_tab("/")
  tab.press("b")
  tab.press("h")
  tab.click(css(".caption"))
  tab.press("enter")
  expect text_of(tab, ".said") == "B→H"
}

test "a restless sleeper can't break the page" {
  set_time_limit(120s)
  tab = open_tab(each("/", "/?night=BILLS"))
  tab.run_random_steps(80)
}

test "each farewell is told once, and then the night's count" {
  tab = open_tab("/")
  say(tab, "bh dt hn")
  expect text_of(tab, ".narration") == "TENT wandered off. Still here: TRIP."
  say(tab, "ie pe")
  expect text_of(tab, ".narration") == "That took 5 mutters."
}

test "night 1 goes as README.md plays it" {
  tab = open_tab("/?night=1")
  expect waiting(tab) == "BILLS DEBT DRIP" and text_of(tab, ".count") == "5 mutters left"
  for (pair, left) in [("dt", "BILLS TEBT TRIP"), ("ie", "TEBT TREP"), ("bn", "TREP"), ("pe", "")] {
    say(tab, pair)
    expect waiting(tab) == left
  }

  tab.click("Fall asleep")
  expect tab.is_visible("A deep sleep") and text_of(tab, ".figment") == "BELLS | TENT | TREE"
}
