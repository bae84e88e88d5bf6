// What a list of mutters does to each word by itself. This is for proofs, and none of it runs.
import ../gentle { is_gentle }
import ../line { Line, after, is_clear, replayed }
import ../wishes { can_become, stays_ruled_out }
import ../words { Mutter, Word }

// The word after one mutter.
pub spec fn heard(word: Word, mutter: Mutter) -> Word {
  if is_gentle(word) { word } else { mutter.change(word) }
}

// The word after all of them.
pub spec fn fate(word: Word, plan: [Mutter]) -> Word {
  claim result.size == word.size
  claim if is_gentle(word) { result == word }

  if plan.is_empty() { word } else { fate(heard(word, plan[0]), plan[1..]) }
}

pub spec fn clears(line: [Word], plan: [Mutter]) -> Bool {
  every word in line { is_gentle(fate(word, plan)) }
}

pub spec fn leads_to(line: [Word], plan: [Mutter], goals: [Word]) -> Bool {
  goals.size == line.size and every place, word in line { fate(word, plan) == goals[place] }
}

// The plan takes the first few words to the goals that have been chosen for them.
pub spec fn meets(plan: [Mutter], words: [Word], goals: [Word]) -> Bool {
  goals.size <= words.size and every place, goal in goals { fate(words[place], plan) == goal }
}

// The plan clears the line, and its first few words end as these goals.
pub spec fn clears_to(line: [Word], plan: [Mutter], goals: [Word]) -> Bool {
  clears(line, plan) and goals.size <= line.size and leads_to(line[..goals.size], plan, goals)
}

pub proof fn each_word_hears(line: Line, mutter: Mutter) {
  claim every place, word in line { after(line, mutter)[place] == heard(word, mutter) }
}

pub proof fn each_word_meets_its_fate(line: Line, plan: [Mutter]) {
  claim leads_to(line, plan, replayed(line, plan))

  if not plan.is_empty() {
    each_word_meets_its_fate(line, plan[..plan.size - 1])
    each_word_hears(replayed(line, plan[..plan.size - 1]), plan[plan.size - 1])
    prove every word in line {
      fate(word, plan) == heard(fate(word, plan[..plan.size - 1]), plan[plan.size - 1])
    } by {
      last_is_heard_last(word, plan)
    }
  }
}

proof fn last_is_heard_last(word: Word, plan: [Mutter]) {
  require not plan.is_empty()
  claim fate(word, plan) == heard(fate(word, plan[..plan.size - 1]), plan[plan.size - 1])

  if plan.size > 1 { last_is_heard_last(heard(word, plan[0]), plan[1..]) }
}

// However many mutters are said, a word only ever becomes what `can_become` allows.
pub proof fn fate_is_never_ruled_out(word: Word, plan: [Mutter]) {
  claim can_become(word, fate(word, plan))

  if not plan.is_empty() { fate_is_never_ruled_out(heard(word, plan[0]), plan[1..]) }
}
