import test_tabs { BoundingBox, BrowserTab, css, open_tab, wait }
import ./player { pin, say, text_of }

with test_tabs

test "the fullest room fits a phone and a laptop, and holds still as it empties" {
  set_time_limit(120s)
  (width, height) = each((390, 800), (1366, 680), (1920, 1000))
  tab = open_tab("/?night=7")
  tab.resize(width, height)
  expect not tab.overflows_horizontally(css("html"))
  for tile in tab.bounding_boxes(css(".tile, .patch, .actions button")) {
    expect tile.x >= 0.0 and tile.x + tile.width <= F64(width)
    expect tile.y + tile.height <= F64(height)
  }

  before = tab.bounding_box(css(".line"))
  say(tab, "lr mk ro ai un")
  expect tab.is_visible("Fall asleep")
  expect tab.bounding_box(css(".line")) == before
}

const small_phones: List<(Int, Int)> = [(360, 640), (844, 390)]

fn holds(outer: BoundingBox, inner: BoundingBox) -> Bool {
  outer.x <= inner.x
    and outer.y <= inner.y
    and inner.x + inner.width <= outer.x + outer.width
    and inner.y + inner.height <= outer.y + outer.height
}

fn expect_all_in_sight(tab: BrowserTab, width: Int, height: Int) {
  screen = BoundingBox { x: 0.0, y: 0.0, width: F64(width), height: F64(height) }
  expect tab.bounding_box(css(".page")) == screen and not tab.overflows_horizontally(css("html"))

  room = "h1, nav, hgroup, .bubble, .word, .farewell"
  quilt = ".tally, .pin-count, .sentence, #mutter, .narration, .patch, .actions button"
  parts = tab.bounding_boxes(css("{room}, {quilt}"))
  for i, part in parts {
    expect holds(screen, part) and not parts[..i].any(other => other.overlaps(part))
  }

  bubbles = tab.bounding_boxes(css(".thoughts"))
  for thought in tab.bounding_boxes(css(".bubble > *, .pinned > *")) {
    expect bubbles.any(bubble => holds(bubble, thought))
  }
}

fn expect_to_fit_small_phones(tab: BrowserTab) {
  for (width, height) in small_phones {
    tab.resize(width, height)
    expect_all_in_sight(tab, width, height)
  }
}

test "five pins and a preview fit a small phone, either way up" {
  set_time_limit(120s)
  (width, height) = each(small_phones)
  tab = open_tab("/?night=7")
  tab.resize(width, height)
  before = tab.bounding_box(css(".line"))
  pin(tab, "WASP", "WISP")
  pin(tab, "LICE", "RICE")
  pin(tab, "RATS", "CATS")
  pin(tab, "SLUG", "PLUM")
  pin(tab, "MITES", "KITES")
  tab.click("M")
  tab.click("K")
  expect text_of(tab, ".pin-count") == "Your pins take 6 mutters."
  expect tab.count(css(".bubble")) == 5 and tab.count(css(".patch")) == 27
  expect_all_in_sight(tab, width, height)
  expect tab.bounding_box(css(".line")) == before
}

test "every hand-picked night fits a small phone, from the first mutter to the last" {
  set_time_limit(120s)
  tab = open_tab("/?night={each(1..15)}")
  expect_to_fit_small_phones(tab)

  // The last word of a list needs the most swaps.
  for number in 1..=tab.count(css(".worry")) {
    tab.click(css(".worry:nth-child({number}) .bubble"))
    tab.click(css(".goals:last-of-type button:last-child"))
  }

  tab.click("Ask the cat")
  wait(1s)
  expect text_of(tab, ".narration").starts_with("The cat sees no way to")
  expect_to_fit_small_phones(tab)

  // This tangles the first worry, which breaks its pin, and then uses up the mutters.
  letters = tab.texts(css(".worry:nth-child(1) .tile"))
  say(tab, "{letters[0]}q {letters[1]}q")
  expect_to_fit_small_phones(tab)
  say(tab, "qw wq qw wq qw wq")
  expect tab.is_visible("Still wide awake.")
  expect_to_fit_small_phones(tab)
}

fn expect_legible_dream(tab: BrowserTab, within: Str) {
  scene = tab.bounding_box(css("{within} .scene"))
  words = tab.bounding_boxes(css("{within} .figment text"))
  for i, word in words {
    // A line of 11-pixel type is 12 pixels high.
    expect word.height >= 11.99 and not words[..i].any(other => other.overlaps(word))
    expect scene.x <= word.x and word.x + word.width <= scene.x + scene.width
  }
}

test "the words in a dream can be read on a phone, in bed and in the gallery" {
  set_time_limit(120s)

  // Four wide words, or five that are closer together.
  (night, mutters) = each(("XOONS-XOTHS-XOUSE-XUSIC", "xm"), ("13", "hl ls cg ge sb ey"))
  tab = open_tab("/?night={night}")
  say(tab, mutters)
  tab.click("Fall asleep")
  wait(2s)
  for (width, height) in small_phones + [(320, 568), (430, 800)] {
    tab.resize(width, height)
    expect_legible_dream(tab, ".frame")
    tab.click("Dreams")
    wait(1s)
    expect_legible_dream(tab, "figure:first-child")
    tab.click("Close")
  }
}
