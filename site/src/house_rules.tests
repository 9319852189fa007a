import test_tabs { css, open_tab }

test "the rules' pictures show the turkey won, cut off and won back" with test_tabs {
  tab = open_tab("/")
  tab.click("House rules")
  expect tab.count(css("figure:nth-child(1) .pin.won.town")) == 1
  expect tab.count(css("figure:nth-child(2) .pin.stranded.town")) == 1
  expect tab.count(css("figure:nth-child(3) .pin.won.town")) == 1
  expect tab.texts(css("dialog li b")) == ["A match", "A leftover", "Your name"]
  tab.press("escape")
  expect not tab.is_visible("Back to the table")
}
