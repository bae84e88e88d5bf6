import ./plain_search
import ./solver { solve }

expect chapters.map(chapter => chapter.number) == List.filled_by(14, i => i + 1)
expect chapters[0].worries == "BILLS DEBT DRIP"

test "no night can be cleared in fewer mutters than its par" {
  night = chapters[each(0..14)].night()
  expect solve(night.worries, night.par() - 1) == :impossible
  expect solve(night.worries, night.par()) is :found(_)
}

test "the plain search agrees with each night's par" {
  set_time_limit(120s)
  night = chapters[each(0..14)].night()
  expect plain_search.fewest(night.worries, night.par()) == night.par()
}
