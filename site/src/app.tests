import test_tabs { css, open_tab }

test "the page opens on a nest" with test_tabs {
  expect open_tab("/").name_of(css("canvas")) == "A foam nest of 46 bubbles"
}
