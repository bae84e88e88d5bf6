import random
import ../thinking { moment }
import ./advice { advise }
import ./game { Game }
import ./helpers { seconds, shown }
import ./pins { Pins }

fn night_from(text: Str) -> Night? { night_of(worries_in(text)) }

expect shown(night_from(" tax,Boss - rent ")?.worries else []) == "TAX BOSS RENT"
expect night_from("bills debt drip")?.allowed() == 5
expect night_from("spam dust lost")?.allowed() == 5
expect night_from("bills bills")?.par() == 1
expect shown(night_from("late lost gate bags")?.worries else []) == "LATE LOST GATE BAGS"

expect worries_in(" , ") fails Refusal.no_worries
expect worries_in("tax tax tax tax tax") fails Refusal.too_many
expect worries_in("tax mortgage") fails Refusal.misspelled("mortgage")
expect worries_in("stress") fails Refusal.misspelled("stress")
expect worries_in("ex") fails Refusal.misspelled("ex")
expect worries_in("café") fails Refusal.misspelled("café")
expect worries_in("tax cats") fails Refusal.already_gentle(_)
expect worries_in("zzz") fails Refusal.never_gentle(_)

test "a line that can't be cleared in nine mutters is refused" {
  set_time_limit(120s)
  expect night_from("cough kids fever work") is none
}

test "a line that's too hard to check at once is neither let in nor refused" {
  set_time_limit(120s)
  worries = worries_in("qwxzv vzxwq xqvwz zvqxw")
  expect night_of(worries, effort: moment) fails solver.GaveUp {}
}

test "a night may take nine mutters" {
  set_time_limit(120s)
  expect night_from("qjx zvk wfh ucq")?.par() == 9
}

test "words that share their letters are let in or refused in seconds" {
  set_time_limit(120s)
  (text, allowed) = each(
    ("liars alert dates alter", some(10)),
    ("waste stare alert steal", some(9)),
    ("later races alarm steal", none),
  )

  expect night_of(worries_in(text), effort: seconds)?.allowed() == allowed
}

const near_anagrams = words.spell_all("""
  ALARM ALERT ALTER DATES LATER LEAKS LEASE LIARS RACES RATES SALES SCARE STALE STARE STEAL TEARS
  TRIAL WASTE
  """)

test "any four words that share their letters are answered in seconds" {
  set_time_limit(120s)
  var rng = random.new(each(0..20))
  if night_of(rng.sample(near_anagrams, 4), effort: seconds) is some(night) {
    expect night.par() <= 9
  }
}

test "on such a night, the cat answers in seconds, whatever is pinned" {
  set_time_limit(120s)
  night =
    night_of(worries_in("waste stare alert steal"), effort: seconds) else panic("it's a night")
  var rng = random.new(each(0..8)), pins = Pins()
  for place in rng.sample([0, 1, 2, 3], Size(rng.between(1, 2))) {
    pins.press(place, wishes.of(night.worries[place])[rng.below(20)].word)
  }

  expect advise(pins, Game(night), effort: seconds) is not :go_back(_)
}
