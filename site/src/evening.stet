// A night, with the words that introduce it.
import ./rules/fortnight { Chapter, chapters }
import ./rules/night { Night }

// `name` is what follows "?night=" in its address, and `next` is the number of the night after.
pub data Evening {
  name: Text,
  label: Text,
  title: Text,
  caption: Text,
  night: Night,
  next: Int? = none,
}

pub fn Evening.named(name: Str) -> Evening? {
  number = try name.to_int()
  Evening.of_chapter(try chapters.first_where(chapter => chapter.number == number))
}

pub fn Evening.of_chapter(chapter: Chapter) -> Evening {
  Evening {
    name: "{chapter.number}",
    label: "Night {chapter.number} of {chapters.size}",
    title: chapter.title,
    caption: chapter.caption,
    night: chapter.night(),
    next: if chapter.number < chapters.size { chapter.number + 1 } else { none },
  }
}
