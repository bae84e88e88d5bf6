import ./helpers { shown }

expect shown(night_of(" tax,Boss - rent ").worries) == "TAX BOSS RENT"
expect night_of("bills debt drip").allowed() == 5
expect night_of("spam dust lost").allowed() == 5
expect night_of("bills bills").par() == 1
expect shown(night_of("late lost gate bags").worries) == "LATE LOST GATE BAGS"

expect night_of(" , ") fails Refusal.no_worries
expect night_of("tax tax tax tax tax") fails Refusal.too_many
expect night_of("tax mortgage") fails Refusal.misspelled("mortgage")
expect night_of("stress") fails Refusal.misspelled("stress")
expect night_of("ex") fails Refusal.misspelled("ex")
expect night_of("café") fails Refusal.misspelled("café")
expect night_of("tax cats") fails Refusal.already_gentle(_)
expect night_of("zzz") fails Refusal.never_gentle(_)

test "a line that's too hard to check is refused" {
  set_time_limit(120s)
  expect night_of("qwxzv vzxwq xqvwz zvqxw") fails Refusal.too_tangled
}

test "a night may take nine mutters" {
  set_time_limit(120s)
  expect night_of("qjx zvk wfh ucq").par() == 9
}
