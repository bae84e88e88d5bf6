// A mutter that's being put together, one letter at a time.
import ./line { after, has_letter }
import ./words { Letter, Mutter, Word }

pub type Draft = blank | begun(from: Letter) | ready(Mutter)

pub fn Draft.from(self) -> Letter? {
  match self {
    :blank => none
    :begun(from) => from
    :ready(mutter) => mutter.from
  }
}

pub fn Draft.to(self) -> Letter? {
  if self is :ready(mutter) { mutter.to } else { none }
}

// The first letter has to be in a waiting word, and choosing it again lets go of it.
pub fn Draft.choosing(self, letter: Letter, line: [Word]) -> Draft {
  from = @from() else return if has_letter(line, letter) { :begun(letter) } else { :blank }
  if letter == from { :blank } else { :ready(Mutter { from, to: letter }) }
}

pub fn Draft.without_last(self) -> Draft {
  if self is :ready(mutter) { :begun(mutter.from) } else { :blank }
}

// The line as it would be if this were muttered.
pub fn Draft.preview(self, line: List<Word>) -> List<Word> {
  if self is :ready(mutter) { after(line, mutter) } else { line }
}
