import ./cloth { country, town }
import ./dinner { plain_dinner }

fn treaty_for(caps: List<Cap>) -> Treaty { Treaty(plain_dinner(), Survey(caps)) }

test "the opening is a draw, with the turkey exactly on the border" {
  treaty = treaty_for([town(60, 600), country(1940, 600)])
  expect treaty.dishes(:won(:town)) == [:pie, :potatoes, :rolls, :gravy, :peas]
  expect treaty.dishes(:neutral) == [:turkey]
  expect treaty.score(:town) == 9 and treaty.score(:country) == 9
  expect treaty.winner() is none
}

test "stranded dishes are listed, and score for nobody" {
  treaty = treaty_for([town(60, 600), town(1000, 400), country(1940, 600), country(400, 600)])
  expect treaty.articles().map(article => article.dishes) == [
    [],
    [:eggs, :cranberry],
    [:turkey, :pie, :cake, :corn, :peas, :sprouts],
    [:potatoes, :rolls, :gravy],
    [],
  ]

  expect treaty.score(:town) == 0 and treaty.score(:country) == 3
  expect treaty.winner() == Family.country
}

test "with no caps left on the table, everything is neutral" {
  expect treaty_for([]).dishes(:neutral) == Dish.all
}
