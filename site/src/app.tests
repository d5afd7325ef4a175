import test_tabs { css, open_tab }

with test_tabs

test "at bedtime she's asleep, and only the clock is going" {
  tab = open_tab("/")
  expect tab.count(css(".bed.deep")) == 1
  expect tab.count(css(".prop.on")) == 1 and tab.count(css(".prop.on .pendulum")) == 1
}
