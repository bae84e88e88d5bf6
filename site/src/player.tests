// Steps and questions that the page tests share.
import test_tabs { BrowserTab, css }

// Types and mutters each pair of letters, as in "bh dt".
pub fn say(tab: BrowserTab, pairs: Str) {
  for pair in pairs.words() {
    for letter in pair.chars { tab.press("{letter}") }
    tab.press("enter")
  }
}

pub fn text_of(tab: BrowserTab, selector: Str) -> Text { tab.texts(css(selector)).join(" | ") }

pub fn waiting(tab: BrowserTab) -> Text {
  tab.texts(css(".word")).map(word => word.replace(" ", "")).join(" ")
}

// Opens the list of a worry, by its present spelling, and presses a word there.
pub fn pin(tab: BrowserTab, worry: Str, word: Str) {
  tab.click("What {worry} could become")
  tab.click(word)
}

// The same, for the worry in this place, counting from 1.
pub fn pin_in_place(tab: BrowserTab, number: Int, word: Str) {
  tab.click(css(".worry:nth-child({number}) .bubble"))
  tab.click(word)
}

pub fn go_to_night(tab: BrowserTab, number: Int) {
  tab.click("Nights")
  tab.click(css("dialog a[href='?night={number}']"))
}

pub fn let_in(tab: BrowserTab, worries: Str) {
  tab.click("Nights")
  tab.type("Your worries", worries)
  tab.click("Let them in")
}

// Says the mutters, and expects them to earn a deep sleep, whose dream is left showing.
pub fn sleep_deeply(tab: BrowserTab, mutters: Str) {
  say(tab, mutters)
  tab.click("Fall asleep")
  expect tab.is_visible("A deep sleep")
}
