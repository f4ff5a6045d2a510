import test_tabs { css, open_tab }

with test_tabs

test "a first visit shows an example, with its gaps" {
  tab = open_tab("/")
  expect tab.texts(css("h1")) == ["Reading 4"]
  expect tab.texts(css(".progress")) == ["43¾ of 60 hizb recited"]
  expect tab.texts(css(".gaps dd")) == [
    "Hizb 20 (2nd half), 36, 41 (2nd half), 42–43, 48–49, 52, 54–56",
    "Hizb 24–25",
    "Hizb 41 (2nd quarter), 47, 50–51, 53",
  ]
}
