// A night, with the words that introduce it.
import locale
import time { Date }
import ./rules/dealer
import ./rules/fortnight { Chapter, chapters }
import ./rules/night { Night }
import ./rules/own { Refusal }
import ./rules/words { show }
import ./thinking { think }

// `name` is what follows "?night=" in its address, and `next` is the number of the night after.
pub data Evening {
  name: Text,
  label: Text,
  title: Text,
  caption: Text,
  night: Night,
  next: Int? = none,
}

pub fn Evening.named(name: Str) -> Evening? {
  if Date.parse(name) is some(date) { return Evening.of_date(date) }
  number = name.to_int() else {
    own_night = await Evening.of_own_worries(name) catch Refusal(_) { return none }
    return own_night
  }

  Evening.of_chapter(try chapters.first_where(chapter => chapter.number == number))
}

pub fn Evening.of_chapter(chapter: Chapter) -> Evening {
  Evening {
    name: "{chapter.number}",
    label: "Night {chapter.number} of {chapters.size}",
    title: chapter.title,
    caption: chapter.caption,
    night: chapter.night(),
    next: if chapter.number < chapters.size { chapter.number + 1 } else { none },
  }
}

pub fn Evening.of_date(date: Date) -> Evening {
  Evening {
    name: "{date}",
    label: locale.date(date, :long),
    title: "Tonight's visitors",
    caption: "Every sleeper gets the same four, and each new day brings others.",
    night: dealer.deal(date.day_number()),
  }
}

pub fn Evening.of_own_worries(text: Str) -> Evening {
  worries = own.worries_in(text)
  night = await think(effort => own.night_of(worries, effort: effort)) else fail Refusal.too_tangled
  Evening {
    name: night.worries.map(worry => show(worry)).join("-"),
    label: "A night of your own",
    title: "What's on your mind",
    caption: "They look fierce, but they've been checked, and every one can be sent away.",
    night,
  }
}

pub fn today() -> Date { locale.local_date(Clock.now()) else time.date(Clock.now()) }
