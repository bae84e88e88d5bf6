import test_tabs { css, open_tab }
import ../lasting_storage { FakeLastingStorage, LastingStorage }
import ../player { say, text_of }

with test_tabs, LastingStorage = FakeLastingStorage {}

test "the book has every gentle word, and marks each one dreamed of once" {
  tab = open_tab("/")
  say(tab, "dt ie bn pe")
  tab.click("Start over")
  say(tab, "bh dt hn ie pe")
  tab.click("Gentle words")
  expect tab.count(css(".book div > *")) == 301
  expect text_of(tab, "mark") == "BELLS | HILLS | TREE | TENT"
  expect tab.has_text(css("dialog"), "You've dreamed of 4 of the 301.")
}

test "the book can be searched" {
  tab = open_tab("/")
  tab.click("Gentle words")
  tab.type("Find a word", " owl")
  expect text_of(tab, ".book span") == "OWL | OWLS | OWLET | BOWL"
  tab.type("Find a word", "tax")
  expect tab.is_visible("No gentle word has “tax” in it.")
}

test "a word of the second edition is counted, and found beside its picture" {
  tab = open_tab("/")
  tab.click("Gentle words")
  expect tab.has_text(css("dialog"), "You've dreamed of 0 of the 301.")
  tab.type("Find a word", "bea")
  expect text_of(tab, ".book span") == "BEAM | BEACH | BEAR | BEARS"
  expect text_of(tab, ".book li:has([data-motif=shell]) span") == "BEACH"
}
