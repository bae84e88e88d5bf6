// Deals a fresh night from a seed.
import random
import ./fortnight
import ./line { needs_at_least }
import ./night { Night }
import ./solver { Effort, Pruning, solve }
import ./wishes
import ./words { Word, spell_all }

const worries_a_night = 4
const longest_solution = 5
const most_deals = 300

// A deal that takes more than this is passed over. So changing either of these would change some
// date's night, even if the search got quicker.
const effort: Effort = :at_most(3_000_000)
const pruning: Pruning = :by_links

const pool: List<Word> = spell_all("""
  ACHE ALARM BAGS BANG BANK BILLS BITE BOSS BUG BUMP CASH CHORE COLD COST COUGH CRACK CRASH CREAK
  DAMP DARK DEBT DELAY DENT DESK DIET DOOM DOUBT DRAIN DREAD DRIP DUES DUST EMAIL ESSAY EXAM FAIL
  FATE FEAR FEES FLEA FLOOD FLU FOG FORM FUSS GAFFE GALE GHOST GNAT GUILT HAIL HISS HOWL ITCH JOB
  LATE LEAK LICE LIES LIST LOAN LOCK LOST MEMO MESS MOAN MOLD MONEY MUD NEWS PAIN PANIC PRICE QUIZ
  RASH RATS RENT RISK ROT RUSH RUST SCAM SHAME SLUG SMOG SNAG SNUB SPAM STING STORM TASK TAX TEST
  THUD TICK TIME TOLL TYPO VOID WASP WORK
  """)

// About one deal in ten makes a good puzzle. If none did, a hand-picked night would stand in.
pub fn deal(seed: Int) -> Night {
  // It can't be done in fewer. For a hand-picked night, that's left to the tests.
  claim needs_at_least(result.worries, result.par()) or result == stand_in(seed)

  var rng = random.new(seed)
  for _ in 0..most_deals {
    worries = rng.sample(pool, worries_a_night)

    // It's only a puzzle if some mutter has to do the work of two.
    limit = min(longest_solution, changes_one_by_one(worries) - 1)
    answer = solve(worries, limit, effort: effort, pruning: pruning) catch _ { continue }
    :found(plan) = answer else continue
    if Night.checked(worries, plan) is some(night) { return night }
  }

  stand_in(seed)
}

fn stand_in(seed: Int) -> Night {
  fortnight.chapters[seed.floor_mod(fortnight.chapters.size)].night()
}

fn changes_one_by_one(worries: [Word]) -> Int { worries.sum(worry => wishes.of(worry)[0].changes) }
