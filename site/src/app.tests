import test_tabs { css, open_tab }

test "the first visit shows both ends of the example, and every timber in it passes"
    with test_tabs {
  tab = open_tab("/")
  expect tab.count(css("#butt .piece")) == 17 and tab.count(css("#top .piece")) == 17
  expect tab.count(css(".piece.fails")) == 0
}
