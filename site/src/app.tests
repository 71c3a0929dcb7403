import test_tabs { css, open_tab }

with test_tabs

test "the first screen shows each gap's bars and splices, and the announcer's breaks" {
  tab = open_tab("/")
  expect tab.texts(css("[aria-label='Gap 1'] .block")).join(" ") == "1 2 3 4 5 18 19 20 21"
  expect tab.texts(css("[aria-label='Gap 4'] .block")) == ["20", "21"]
  expect tab.count(css("[aria-label='Gap 1'] .splice")) == 1
  expect tab.count(css(".talk")) == 3
}
