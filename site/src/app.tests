import test_tabs { css, open_tab }

with test_tabs

test "the chart shows the strait" {
  tab = open_tab("/")
  expect tab.texts(css(".water")) == ["Widow Bank", "The Sisters"]
  expect tab.count(css(".lane")) == 2
}
