// Makes a night out of the player's own worries, if they can be cleared.
import ./gentle { is_gentle }
import ./line { Line, needs_at_least }
import ./night { Night }
import ./solver { Effort, solve }
import ./wishes
import ./words { Word, show }

const most_worries = 4
const longest_solution = 9

pub type Refusal =
  | no_worries
  | too_many
  | misspelled(Text)
  | already_gentle(Word)
  | never_gentle(Word)
  | too_tangled

// The words may have spaces, commas or hyphens between them.
pub fn worries_in(text: Str) -> Line {
  var worries: List<Word> = []
  spaced = text.replace(",", " ").replace("-", " ")
  for typed in spaced.words() {
    if worries.size == most_worries { fail Refusal.too_many }
    worries.push(read_worry(typed))
  }

  if worries.is_empty() { fail Refusal.no_worries }
  worries
}

pub fn night_of(worries: Line, effort: Effort = :until_it_knows) -> Night? {
  claim if effort is :until_it_knows { succeeds }

  // Worries are let in exactly when nine mutters or fewer can clear them.
  claim if succeeds { (result is none) == needs_at_least(worries, 10) }

  // The night is of those very worries, and it can't be done in fewer.
  claim if succeeds and result is some(night) {
    night.worries == worries and needs_at_least(worries, night.par())
  }

  :found(plan) = solve(worries, longest_solution, effort: effort) else return none
  Night.checked(worries, plan) else panic("the solver's plan was refused")
}

fn read_worry(typed: Str) -> Word {
  word = words.parse(typed) else fail Refusal.misspelled(typed)
  if not 3 <= word.size <= 5 { fail Refusal.misspelled(typed) }
  if is_gentle(word) { fail Refusal.already_gentle(word) }
  if wishes.of(word).is_empty() { fail Refusal.never_gentle(word) }
  word
}

pub fn Refusal.message(self) -> Text {
  match self {
    :no_worries => "Nothing on your mind? Name at least one worry."
    :too_many => "There's only room for {most_worries}."
    :misspelled(typed) => "“{typed}” won't fit. A worry has three to five letters, from A to Z."
    :already_gentle(word) => "{show(word)} is gentle already."
    :never_gentle(word) => "No gentle word repeats its letters as {show(word)} does. Try another."
    :too_tangled => "Those can't be cleared in nine mutters. Try leaving one out."
  }
}
