import ./rules/cloth { Cap, country, raid, seat_caps, town }
import ./rules/dinner { plain_dinner }
import ./rules/leftovers { Leftovers }
import ./rules/survey { Survey }

fn treaty_for(caps: List<Cap>) -> Treaty { Treaty(plain_dinner(), Survey(caps), Leftovers()) }

fn treaty_with(others: List<Cap>) -> Treaty { treaty_for(seat_caps + others) }

test "the news names what was taken, and who minds" {
  expect news_of(treaty_with([]), treaty_with([town(300, 600)]), []) == News {
    facts: "Town takes the turkey and the sprouts.",
    remark: "“Oh no. How terrible. Do keep them,” says Country.",
  }
}

test "a raid is reported for both families" {
  news = news_of(treaty_with([town(1000, 400)]), treaty_for(raid), [])
  expect news.facts
    == "Town is cut off from the turkey and 5 more dishes! Country is cut off from the potatoes and 2 more dishes!"
  expect news.remark == "“I basted that for six hours,” says Town." and news.is_cut
}

test "a tie is reported" {
  news =
    news_of(treaty_with([town(100, 600)]), treaty_with([town(100, 600), country(1900, 600)]), [])
  expect news.facts == "Nobody holds the turkey."
}

test "a wasted shot changes nothing, and nobody complains" {
  expect news_of(treaty_with([]), treaty_with([]), [:country])
    == News { facts: "No dish changes hands. Country loses 1 cap to the floor." }
}
