import ./helpers { shown }
import ./solver { solve }

expect chapters.size == 14
expect shown(chapters[0].night.worries) == "BILLS DEBT DRIP"

test "no night can be cleared in fewer mutters than its par" {
  night = chapters[each(0..14)].night
  expect solve(night.worries, night.par() - 1) == :impossible
  expect solve(night.worries, night.par()) is :found(_)
}
