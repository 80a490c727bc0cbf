import test_tabs { css, open_tab, wait }

with test_tabs

const canvas = css("canvas")

test "five candles are burning when the page opens" {
  tab = open_tab("/")
  wait(1s)
  expect tab.name_of(canvas) == "A row of candles, with 5 of 5 lit"
}
