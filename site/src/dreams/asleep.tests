import test_tabs { css, open_tab }
import ../lasting_storage { FakeLastingStorage, LastingStorage }
import ../player { say, sleep_deeply, text_of, waiting }

with test_tabs, LastingStorage = FakeLastingStorage {}

test "the dream is made of what the worries became" {
  tab = open_tab("/")
  say(tab, "bh dt hn ie")
  expect not tab.is_visible("Fall asleep")
  say(tab, "pe")
  tab.click("Fall asleep")

  expect tab.texts(css(".verse li")) == [
    "BILLS became hills, rolling on for ever.",
    "DEBT became a tent, lit from the inside.",
    "DRIP became a tree, rustling your name.",
  ]
  expect text_of(tab, ".figment") == "HILLS | TENT | TREE"
  expect tab.count(css("[data-motif=hill] > g")) == 3
    and tab.count(css("[data-motif=tent] > g")) == 1
  expect tab.is_visible("A light sleep") and tab.count(css(".aurora")) == 0
  expect text_of(tab, ".score").starts_with("You took 5 mutters. Do it in 4 for a deep sleep")
}

test "the fewest mutters earn a deep sleep" {
  tab = open_tab("/")
  say(tab, "dt ie bn pe")
  tab.press("enter")
  expect tab.attribute(css(".scene"), "aria-label") == "A dream of bells, a tent, and a tree"
  expect tab.is_visible("A deep sleep") and tab.count(css(".aurora")) == 1
  expect text_of(tab, ".score") == "You took 4 mutters. It can't be done in fewer."

  tab.click("Dream it differently")
  expect waiting(tab) == "BILLS DEBT DRIP"
}

test "taking a mutter back wakes the sleeper" {
  tab = open_tab("/")
  say(tab, "dt ie bn pe")
  tab.click("Fall asleep")
  tab.press("ctrl+z")
  expect waiting(tab) == "TREP"
  say(tab, "pe")
  expect tab.is_visible("Fall asleep")
}

test "each word of a dream has its own picture, in the order of the line" {
  tab = open_tab("/")
  say(tab, "bh dt hn ie pe")
  tab.click("Fall asleep")

  // The tree's crown is four discs, and each of the three hills has two.
  circles = ["hill", "tent", "tree"].map(name => tab.count(css("[data-motif={name}] circle")))
  expect circles == [6, 0, 4]
  middles =
    ["hill", "tent", "tree"].filter_map(name => tab.attribute(css("[data-motif={name}] text"), "x"))
  expect middles == ["153", "399", "645"]
}

test "GUILT thinks first of a quilt, and becomes one" {
  tab = open_tab("/?night=GUILT")
  expect text_of(tab, ".count") == "2 mutters left" and tab.texts(css(".goal"))[0] == "QUILT"
  sleep_deeply(tab, "gq")
  expect tab.texts(css(".verse li")) == ["GUILT became a quilt, as deep as a snowdrift."]
}

test "LIVER and ROAST become a river and toast" {
  tab = open_tab("/?night=LIVER-ROAST")
  expect text_of(tab, ".count") == "3 mutters left"
  sleep_deeply(tab, "lr rt")
  expect tab.texts(css(".verse li")) == [
    "LIVER became a river, holding the sky quite still.",
    "ROAST became toast, fresh from the oven.",
  ]
}

test "CREAK and LEACH become a dream and a beach" {
  tab = open_tab("/?night=CREAK-LEACH")
  expect text_of(tab, ".count") == "4 mutters left"
  sleep_deeply(tab, "lb cd km")
  expect tab.texts(css(".verse li")) == [
    "CREAK became a dream, drifting nowhere in particular.",
    "LEACH became a beach, remembering the sea.",
  ]
}

test "FEDS and POETS become beds and poems" {
  tab = open_tab("/?night=FEDS-POETS")
  sleep_deeply(tab, "fb tm")
  expect tab.texts(css(".verse li"))
    == ["FEDS became beds, as deep as a snowdrift.", "POETS became poems, where all ends well."]
}
