import test_tabs { css, open_tab }

with test_tabs

test "each morning has its own town" {
  tab = open_tab("/")
  expect tab.is_visible("One Note Too Many") and tab.texts(css(".home text")) == ["B", "P"]
  tab.click("Morning 4")
  expect tab.is_visible("Back to Front") and tab.texts(css(".home text")) == ["B", "P", "W"]
  expect tab.count(css(".shop")) == 3 and tab.count(css(".bridge")) == 2
}
