import ./cloth { raid, seat_caps, town }
import ./dinner { plain_dinner }

fn treaty_for(caps: List<Cap>, leftovers: Leftovers = Leftovers()) -> Treaty {
  Treaty(plain_dinner(), Survey(caps), leftovers)
}

test "the opening is a draw, with the turkey exactly on the border" {
  treaty = treaty_for(seat_caps)
  expect treaty.dishes(:won(:town)) == [:pie, :potatoes, :rolls, :gravy, :peas]
  expect treaty.dishes(:neutral) == [:turkey]
  expect treaty.score(:town) == 9 and treaty.score(:country) == 9
  expect treaty.winner() is none
}

test "stranded dishes are listed, and score for nobody" {
  treaty = treaty_for(raid)
  expect treaty.articles().map(article => article.dishes) == [
    [],
    [:eggs, :cranberry],
    [:turkey, :pie, :cake, :corn, :peas, :sprouts],
    [:potatoes, :rolls, :gravy],
    [],
  ]

  expect treaty.score(:town) == 0 and treaty.score(:country) == 3
  expect treaty.winner() == Family.country
}

test "with no caps left on the table, everything is neutral" {
  expect treaty_for([]).dishes(:neutral) == Dish.all
}

test "a dish gains a point each time that it's left, and is back to its usual worth once it's won" {
  second = treaty_for(seat_caps, leftovers: treaty_for([]).leftovers())
  expect second.clauses.map(clause => clause.points()) == [6, 4, 4, 3, 3, 3, 3, 2, 2, 2, 2]
  expect second.score(:town) == 14 and second.worth(:neutral) == 6

  third = treaty_for(seat_caps + [town(300, 600)], leftovers: second.leftovers())
  expect third.clauses.map(clause => clause.points()) == [7, 3, 3, 2, 2, 2, 2, 1, 1, 1, 1]
  expect third.score(:town) == 17 and third.leftovers() == Leftovers()
}
