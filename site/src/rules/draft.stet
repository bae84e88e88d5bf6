// A mutter that's being put together, one letter at a time.
import ./line { after, has_letter, would_change }
import ./words { Letter, Mutter, Word }

pub type Draft = blank | begun(from: Letter) | ready(Mutter)

pub fn Draft.from(self) -> Letter? {
  match self {
    :blank => none
    :begun(from) => from
    :ready(mutter) => mutter.from
  }
}

pub fn Draft.to(self) -> Letter? {
  if self is :ready(mutter) { mutter.to } else { none }
}

spec fn Draft.would_be_heard(self, line: [Word]) -> Bool {
  match self {
    :blank => true
    :begun(from) => has_letter(line, from)
    :ready(mutter) => would_change(line, mutter)
  }
}

// Any mutter that would change something can be put together, so any solution can be played.
pub proof fn any_mutter_can_be_drafted(mutter: Mutter, line: [Word]) {
  require would_change(line, mutter)
  claim Draft.blank.choosing(mutter.from, line).choosing(mutter.to, line) == :ready(mutter)
}

// The first letter has to be in a waiting word, and choosing it again lets go of it.
pub fn Draft.choosing(self, letter: Letter, line: [Word]) -> Draft {
  claim if @would_be_heard(line) { result.would_be_heard(line) }

  from = @from() else return if has_letter(line, letter) { :begun(letter) } else { :blank }
  if letter == from { :blank } else { :ready(Mutter { from, to: letter }) }
}

pub fn Draft.without_last(self) -> Draft {
  if self is :ready(mutter) { :begun(mutter.from) } else { :blank }
}

// The line as it would be if this were muttered.
pub fn Draft.preview(self, line: List<Word>) -> List<Word> {
  if self is :ready(mutter) { after(line, mutter) } else { line }
}
