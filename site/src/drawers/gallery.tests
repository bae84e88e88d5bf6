import test_tabs { BrowserTab, css, open_blank_tab }
import ../old_saves { saved_entry, store_diary }
import ./menu { Topic }

with test_tabs

// Each of these makes a worry before "ILLS".
const initials = "ABCDEFGJKNOPQRTUVWXYZ"

// Three worries, which are different for each number.
fn worries_of(number: Int) -> List<Text> {
  [number % 7, 7 + number / 7 % 7, 14 + number / 49 % 7].map(at => "{Char(initials[at])}ILLS")
}

fn open_with_dreams(count: Size) -> BrowserTab {
  entries = List.filled_by(count, number => {
    worries = worries_of(number)
    mutters = worries.map(worry => "{Char(worry[0])}H")
    saved_entry(worries.join(" "), mutters.join(" "), edition: "first")
  })

  tab = open_blank_tab()
  store_diary(tab, entries)
  tab.visit("/")
  tab
}

test "the gallery doesn't draw most of a year's dreams at once" {
  set_time_limit(120s)
  tab = open_with_dreams(300)
  tab.click("Dreams")
  expect tab.is_visible("300 dreams so far, 300 from a deep sleep.")
  expect 1 <= tab.count(css(".scene")) <= 40
}

test "no screen grows with the diary" {
  set_time_limit(120s)
  sizes = [60, 240].map(count => {
    tab = open_with_dreams(Size(count))
    Topic.all.map(topic => {
      tab.click(topic.title)
      elements = tab.count(css("body *"))
      tab.click("Close")
      elements
    })
  })

  expect sizes[0] == sizes[1]
}

test "the pages have every dream once, from the newest to the oldest, and turn back" {
  set_time_limit(120s)
  count = each(1, 24, 25, 48, 49)
  tab = open_with_dreams(Size(count))
  tab.click("Dreams")
  var pages: List<List<Text>> = [tab.texts(css("figcaption"))]
  while tab.is_visible("Older dreams") and tab.is_enabled("Older dreams") {
    tab.click("Older dreams")
    pages.push(tab.texts(css("figcaption")))
  }

  expect pages.flat_map(captions => captions)
    == List.filled_by(Size(count), number => "Once {worries_of(number).join(", ")}").reversed()
  expect pages.size == count.ceil_div(24)
  for captions in reverse pages[..pages.size - 1] {
    tab.click("Newer dreams")
    expect tab.texts(css("figcaption")) == captions
  }

  expect count <= 24 or tab.is_disabled("Newer dreams")
}
