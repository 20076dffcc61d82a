import test_tabs { css, open_tab }

test "the kennel's first dogs are drawn" with test_tabs {
  expect open_tab("/").count(css(".figure")) == 6
}
