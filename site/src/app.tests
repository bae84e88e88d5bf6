import test_tabs { css, open_tab }

with test_tabs

test "BILLS, DEBT and a DRIP are waiting" {
  tab = open_tab("/")
  expect tab.texts(css(".word")).map(word => word.replace(" ", "")) == ["BILLS", "DEBT", "DRIP"]
  expect tab.count(css(".monster")) == 3
}
