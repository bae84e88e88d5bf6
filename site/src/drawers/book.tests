import test_tabs { css, open_tab }
import ../player { say, text_of }

with test_tabs

test "the book has every gentle word, and marks each one dreamed of once" {
  tab = open_tab("/")
  say(tab, "dt ie bn pe")
  tab.click("Start over")
  say(tab, "bh dt hn ie pe")
  tab.click("Gentle words")
  expect tab.count(css(".book div > *")) == 294
  expect text_of(tab, "mark") == "BELLS | HILLS | TREE | TENT"
  expect tab.has_text(css("dialog"), "You've dreamed of 4 of the 294.")
}

test "the book can be searched" {
  tab = open_tab("/")
  tab.click("Gentle words")
  tab.type("Find a word", " owl")
  expect text_of(tab, ".book span") == "OWL | OWLS | OWLET | BOWL"
  tab.type("Find a word", "tax")
  expect tab.is_visible("No gentle word has “tax” in it.")
}
