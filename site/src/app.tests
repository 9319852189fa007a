import test_tabs { css, open_tab }

with test_tabs

test "the table starts with a cap on each seat, and the border down the middle" {
  tab = open_tab("/")
  expect tab.attribute(css(".caps .cap.town"), "transform") == "translate(60 600)"
  expect tab.attribute(css(".caps .cap.country"), "transform") == "translate(1940 600)"
  expect tab.attribute(css(".border"), "d") == "M1000,0 1000,1200"
  expect tab.attribute(css(".joined.town"), "d") == "M0,0 1000,0 1000,1200 0,1200Z"
}
