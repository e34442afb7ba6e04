import test_tabs { css, open_tab }

with test_tabs

test "the page opens on a full pan" {
  tab = open_tab("/")
  expect tab.name_of(css("#pan")) == "A pan with 3 golden and 197 gray words"
}
