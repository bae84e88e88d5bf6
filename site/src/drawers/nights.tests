import random
import test_tabs { css, open_blank_tab, open_tab, wait }
import ../lasting_storage { FakeLastingStorage, LastingStorage }
import ../player { go_to_night, pin, say, text_of, waiting }

with test_tabs, LastingStorage = FakeLastingStorage {}

test "choosing a night drops the game and the half-made mutter, and Back returns" {
  tab = open_tab("/")
  say(tab, "bh")
  tab.press("d")
  go_to_night(tab, 3)
  expect waiting(tab) == "MEMO DESK" and tab.count(css("dialog")) == 0
  expect text_of(tab, ".count") == "4 mutters left"
  expect text_of(tab, ".sentence") == "Every ? becomes a ?"

  tab.back()
  expect waiting(tab) == "BILLS DEBT DRIP"
}

test "a look at the nights leaves the game as it was" {
  tab = open_tab("/")
  say(tab, "bh")
  tab.click("Nights")
  expect text_of(tab, "[aria-current] b") == "The usual three"
  tab.click("Close")
  expect waiting(tab) == "DEHT DRIP"
}

test "a dream leads on to the next night, and the last one to the list" {
  tab = open_tab("/?night=13")
  say(tab, "hl ls cg ge sb ey")
  tab.click("Fall asleep")
  tab.click("Next night")
  expect waiting(tab) == "TIME DOOM FATE FEAR END"
  say(tab, "fb md dn ng eh")
  tab.click("Fall asleep")
  tab.click("Choose a night")
  expect tab.count(css(".fortnight a")) == 14
}

test "a link to no night says so" {
  tab = open_tab("/?night={each("0", "15", "-1", "")}")
  expect waiting(tab) == "BILLS DEBT DRIP"
  expect tab.has_text(css(".toast"), "That link doesn't lead to a night")
}

test "tonight's line is the same for everyone, and changes with the date" {
  tab = open_tab("/")
  tab.click("Nights")
  tab.click(css("b", text: "Tonight's visitors"))
  tonight = waiting(tab)
  expect tab.count(css(".word")) == 4
  expect waiting(open_tab(tab.address(), browser: "friend")) == tonight

  wait(24h)
  tab.click("Nights")
  tab.click(css("b", text: "Tonight's visitors"))
  expect tab.count(css(".word")) == 4 and waiting(tab) != tonight
}

test "a date's link leads to the same night anywhere, in any language, and on any day" {
  set_time_limit(120s)
  (zone, language) = each(("UTC", "en"), ("Pacific/Kiritimati", "tr"), ("Pacific/Pago_Pago", "ar"))
  tab = open_blank_tab()
  tab.set_time_zone(zone)
  tab.set_language(language)
  for _ in 0..2 {
    tab.visit("/?night=2027-01-08")
    expect waiting(tab) == "FLOOD GALE GAFFE RATS" and text_of(tab, ".count") == "6 mutters left"
    tab.visit("/?night=2027-01-09")
    expect waiting(tab) == "COLD FEAR RISK DARK" and text_of(tab, ".count") == "6 mutters left"
    tab.visit("/?night=1969-12-31")
    expect waiting(tab) == "RATS RENT STORM PANIC"
    wait(36h)
  }
}

test "tonight goes by the sleeper's own calendar" {
  // A test's clock starts just after 09:00 UTC on 2027-03-01.
  (zone, date) = each(("UTC", "2027-03-01"), ("Pacific/Pago_Pago", "2027-02-28"))
  tab = open_blank_tab()
  tab.set_time_zone(zone)
  tab.visit("/")
  tab.click("Nights")
  tab.click(css("b", text: "Tonight's visitors"))
  expect tab.address().ends_with("?night={date}")
}

test "after the whole fortnight, the page opens at tonight's line" {
  set_time_limit(120s)
  tab = open_tab("/")
  for chapter in chapters {
    expect waiting(tab) == chapter.worries
    say(tab, chapter.solution.lower_ascii())
    tab.reload()
  }

  expect text_of(tab, "h2") == "Tonight's visitors"
  tab.click("Dreams")
  expect tab.is_visible("14 dreams so far, 14 from a deep sleep.")
}

test "choosing the night that you're dreaming of starts it again" {
  tab = open_tab("/?night=2")
  say(tab, "tk ke")
  tab.click("Fall asleep")
  go_to_night(tab, 2)
  expect waiting(tab) == "LATE TASK"
}

test "choosing tonight's line once it's over starts it again" {
  tab = open_tab("/?night=2027-03-01")
  tonight = waiting(tab)
  while not tab.is_visible("Fall asleep") {
    tab.press("?")
    tab.press("enter")
  }

  tab.click("Nights")
  tab.click(css("dialog a[aria-current]"))
  expect waiting(tab) == tonight
}

test "choosing the night that the page opened at keeps its game" {
  tab = open_tab("/")
  say(tab, "bh")
  tab.click("Nights")
  tab.click(css("dialog a[aria-current]"))
  expect waiting(tab) == "DEHT DRIP"
}

test "Back returns to the night that the page opened at, even once it's been cleared" {
  tab = open_tab("/")
  say(tab, "dt ie bn pe")
  tab.click("Fall asleep")
  tab.click("Next night")
  tab.back()
  expect waiting(tab) == "BILLS DEBT DRIP"
}

test "opening another night in a new tab leaves this one as it was" {
  tab = open_tab("/?night=2")
  say(tab, "tx xy yz")
  tab.click("Nights")
  tab.key_down("ctrl")
  tab.click(css("dialog a[href='?night=3']"))
  tab.key_up("ctrl")
  expect waiting(tab) == "LAZE ZASK"
}

type Step = mutter | choose | choose_the_same | back

test "a game lasts until its night is left, and Back returns to the night that was there" {
  set_time_limit(120s)
  tab = open_tab(each("/", "/?night=1", "/?night=01", "/?night=15"))
  var rng = random.new(each(0..5))

  // Each address that's been visited, with the night that it showed.
  var visited: List<(Text, Int)> = [(tab.address(), 0)]
  var night = 0, said = 0
  for _ in 0..10 {
    chapter = chapters[night]
    par = chapter.night().par()
    match Step.all[rng.below(4)] {
      :mutter => {
        // This says half of the solution at a time.
        upto = min(par, said + par.ceil_div(2))
        say(tab, chapter.solution.lower_ascii().words().list()[said..upto].join(" "))
        said = upto
      }
      :back => {
        if visited.size == 1 { continue }
        tab.back()
        _ = visited.pop()
      }
      choice => {
        chosen = if choice == :choose { rng.below(3) } else { night }
        address = tab.address()
        go_to_night(tab, chosen + 1)
        if tab.address() != address { visited.push((tab.address(), chosen)) }

        // A night that is over begins again if it's chosen.
        if said == par { said = 0 }
      }
    }

    now = visited[visited.size - 1].1
    if now != night { (night, said) = (now, 0) }
    expect text_of(tab, "hgroup h2") == chapters[night].title
    expect tab.count(css(".said")) == said
  }
}

test "choosing the same night keeps the pins, and keeps the game unless it's over" {
  tab = open_tab("/?night=2")
  pin(tab, "LATE", "LAKE")
  pin(tab, "TASK", "EASE")
  say(tab, "tk")
  go_to_night(tab, 2)
  expect text_of(tab, ".said") == "T→K" and text_of(tab, ".pin-count") == "Your pins take 1 mutter."

  say(tab, "kx xy")
  expect tab.is_visible("Still wide awake.")
  go_to_night(tab, 2)
  expect text_of(tab, ".count") == "3 mutters left" and text_of(tab, ".pin") == "LAKE | EASE"
  expect text_of(tab, ".pin-count") == "Your pins take 2 mutters."
}
