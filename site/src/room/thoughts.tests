import test_tabs { BrowserTab, css, open_tab }
import ../lasting_storage { FakeLastingStorage, LastingStorage }
import ../player { go_to_night, pin, say, text_of }

with test_tabs, LastingStorage = FakeLastingStorage {}

fn bubble(tab: BrowserTab, number: Int) -> Text {
  text_of(tab, ".worry:nth-child({number}) .bubble")
}

test "a word is pinned, replaced and unpinned, and each time the list closes" {
  tab = open_tab("/")
  at_first = tab.screen()
  pin(tab, "DRIP", "SHIP")
  expect bubble(tab, 3) == "SHIP D→S R→H" and tab.count(css("dialog")) == 0
  pin(tab, "DRIP", "TREE")
  expect bubble(tab, 3) == "TREE D→T I→E P→E" and text_of(tab, ".count") == "5 mutters left"

  tab.click("What DRIP could become")
  expect text_of(tab, "dialog [aria-pressed=true]") == "TREE"
  tab.click("TREE")
  expect tab.screen() == at_first
}

test "a word is pinned from the keyboard, which mutters nothing and goes back to the bubble" {
  tab = open_tab("/")
  tab.press("b")
  tab.press("x")
  tab.press_in("What DRIP could become", "enter")
  tab.press_in("TREE", each("enter", "space"))
  expect bubble(tab, 3) == "TREE D→T I→E P→E" and tab.is_focused("What DRIP could become")
  expect text_of(tab, ".blank") == "B | X" and text_of(tab, ".count") == "5 mutters left"
}

test "a pin's swaps follow the preview, and a repeated one shows once" {
  tab = open_tab("/")
  pin(tab, "BILLS", "BLOOM")
  expect bubble(tab, 1) == "BLOOM I→L L→O S→M"
  tab.press("l")
  tab.press("o")
  expect bubble(tab, 1) == "BLOOM I→L S→M"
}

test "a pin that would part matching letters is crossed out, until that's taken back" {
  (tab, unpinned) = (open_tab("/"), open_tab("/"))
  pin(tab, "DEBT", "TENT")
  for each_tab in [tab, unpinned] {
    each_tab.press("b")
    each_tab.press("e")
  }

  expect text_of(tab, "s") == "TENT" and text_of(tab, ".goal") == text_of(unpinned, ".goal")
  tab.press("enter")
  expect text_of(tab, "s") == "TENT"
  tab.click("Take back")
  expect text_of(tab, "s") == "" and bubble(tab, 2) == "TENT D→T B→N"
}

test "a broken pin shows beside a worry that's too tangled, or about to leave as another word" {
  tab = open_tab("/")
  pin(tab, "BILLS", "HILLS")
  tab.press("i")
  tab.press("e")
  expect bubble(tab, 1) == "HILLS BELLS!"
  tab.press("l")
  expect bubble(tab, 1) == "HILLS Too tangled to turn gentle" and text_of(tab, "s") == "HILLS"
}

test "a broken pin can be unpinned" {
  tab = open_tab("/")
  pin(tab, "DEBT", "TENT")
  say(tab, "be")
  tab.click("What DEET could become")
  tab.click(css("dialog [aria-pressed=true]"))
  tab.click("Take back")
  expect text_of(tab, "s, .pinned") == ""
}

test "a pin is crossed out when its worry has left as another word, and outlasts starting over" {
  tab = open_tab("/?night=2")
  pin(tab, "LATE", "CAKE")
  pin(tab, "TASK", "EASE")
  say(tab, "tk")
  expect text_of(tab, ".farewell") == "LAKE was LATE" and text_of(tab, "s") == "CAKE"
  tab.click("Start over")
  expect text_of(tab, "s") == "" and text_of(tab, ".pinned") == "CAKE L→C T→K | EASE T→E K→E"
}

type Ending = other_night | reload | dream_differently

test "pins go with a change of night, a reload, or dreaming it differently" {
  tab = open_tab("/?night=2")
  pin(tab, "LATE", "LAKE")
  pin(tab, "TASK", "EASE")
  expect text_of(tab, ".pinned") == "LAKE T→K | EASE T→E K→E"
  match each(Ending.all) {
    :other_night => {
      go_to_night(tab, 3)
      expect text_of(tab, "s, .pinned") == ""
      go_to_night(tab, 2)
    }
    :reload => tab.reload()
    :dream_differently => {
      say(tab, "tk ke")
      tab.click("Fall asleep")
      tab.click("Dream it differently")
    }
  }

  expect player.waiting(tab) == "LATE TASK" and text_of(tab, "s, .pinned") == ""
}

test "pins change neither what the mutters do nor the dream" {
  (tab, unpinned) = (open_tab("/"), open_tab("/"))
  pin(tab, "BILLS", "HILLS")
  pin(tab, "DEBT", "NEST")
  pin(tab, "DRIP", "TREE")
  for pair in "dt ie bn pe".words() {
    for each_tab in [tab, unpinned] { say(each_tab, pair) }
    expect text_of(tab, ".word, .farewell") == text_of(unpinned, ".word, .farewell")
  }

  for each_tab in [tab, unpinned] { each_tab.click("Fall asleep") }
  expect tab.is_visible("A deep sleep") and tab.screen() == unpinned.screen()
}

fn wishes_in(tab: BrowserTab, number: Int) -> Text {
  tab.texts(css(".worry:nth-child({number}) .goal")).join(" ")
}

test "the words that share swaps with other pins come first" {
  tab = open_tab("/")
  pin(tab, "BILLS", "BELLS")
  expect wishes_in(tab, 3) == "SHIP DEER TREE WREN CAMP CARP"
  pin(tab, "DEBT", "TENT")
  expect wishes_in(tab, 3).starts_with("TREE SHIP")

  tab.click("What DRIP could become")
  expect text_of(tab, "dialog h3")
    == "With 1 new swap | With 2 new swaps | With 3 new swaps | With 4 new swaps"
  expect text_of(tab, ".goals:nth-of-type(1) .goal") == "TREE"
  tab.click("TREE")

  // TREE needs I→E too, but a worry's own pin makes nothing shared.
  tab.click("What BILLS could become")
  expect text_of(tab, "dialog h3").starts_with("With no new swaps | With 1 new swap")
  expect text_of(tab, ".goals:nth-of-type(1) .goal") == "BELLS"
  tab.click("Close")
  tab.click("What DEBT could become")
  expect text_of(tab, "dialog h3").starts_with("With 1 new swap")
}

test "a pin that the preview reaches or breaks shares no swaps" {
  (tab, unpinned) = (open_tab("/"), open_tab("/"))
  pin(tab, "BILLS", "BELLS")
  keys = each(["b", "h"], ["s", "l"], ["i", "e"])
  for each_tab in [tab, unpinned] {
    for key in keys { each_tab.press(key) }
    each_tab.click(css(".worry:nth-child(3) .bubble"))
  }

  expect wishes_in(tab, 3) == wishes_in(unpinned, 3)
  expect text_of(tab, "dialog h3") == text_of(unpinned, "dialog h3")
}

test "a list speaks of new swaps only while a pin counts" {
  note = "A swap is new unless another worry's pin still needs it."
  tab = open_tab("/")
  pin(tab, "DEBT", "TENT")
  say(tab, "be")
  tab.click("What DRIP could become")
  expect tab.texts(css("dialog h3"))[0] == "By swapping 2 letters"
  expect not tab.is_visible(note) and not tab.has_text(css("dialog"), "new swap")
  tab.click("Close")

  tab.click("Take back")
  tab.click("What DRIP could become")
  expect tab.is_visible(note) and tab.texts(css("dialog h3"))[0] == "With 2 new swaps"
}
