// What to say about a flick once the caps have stopped.
import ./rules/cloth { Family }
import ./rules/dinner { Dish }
import ./rules/survey { Verdict }
import ./rules/treaty { Treaty }

// `is_cut` is true if a family still has a dish that it had won, but has lost the way to it.
pub data News { facts: Text, remark: Text? = none, is_cut: Bool = false }

// `fallen` has the family of each cap that left the table.
pub fn news_of(before: Treaty, after: Treaty, fallen: [Family]) -> News {
  var sentences = List<Text>()
  for article in after.articles() {
    changed = article.dishes.filter(dish => before.verdict(dish) != article.verdict)
    if not changed.is_empty() {
      sentences.push(announce(article.verdict, name_some(changed)))
    }
  }

  if sentences.is_empty() { sentences.push("No dish changes hands.") }
  for family in Family.all {
    lost = fallen.count(owner => owner == family)
    if lost > 0 {
      sentences.push("{family.label} loses {lost.with_noun("cap", "caps")} to the floor.")
    }
  }

  is_cut = after.clauses.any(clause => {
    clause.verdict is :stranded(family) and before.verdict(clause.dish) == :won(family)
  })

  News { facts: sentences.join(" "), remark: protest(before, after), is_cut }
}

fn announce(verdict: Verdict, dishes: Str) -> Text {
  match verdict {
    :won(family) => "{family.label} takes {dishes}."
    :stranded(family) => "{family.label} is cut off from {dishes}!"
    :neutral => "Nobody holds {dishes}."
  }
}

fn name_some(dishes: [Dish]) -> Text {
  match dishes {
    [only] => "the {only.name}"
    [first, second] => "the {first.name} and the {second.name}"
    else => "the {dishes[0].name} and {dishes.size - 1} more dishes"
  }
}

// Whoever has lost the best dish has something to say about it.
fn protest(before: Treaty, after: Treaty) -> Text? {
  for clause in before.clauses {
    if clause.verdict is :won(family) and after.verdict(clause.dish) != clause.verdict {
      return "“{grievance(clause.dish)},” says {family.label}."
    }
  }

  none
}

table grievance(dish: Dish) -> Str {
  :turkey    => "I basted that for six hours"
  :pie       => "That is Mother’s recipe"
  :cake      => "You said you were off sugar"
  :potatoes  => "I peeled every one of those"
  :corn      => "With your teeth? I think not"
  :rolls     => "We only asked you to pass them"
  :eggs      => "We’ll want that plate back"
  :gravy     => "This is just like the wedding"
  :cranberry => "It came out of a can anyway"
  :peas      => "So much for peas in our time"
  :sprouts   => "Oh no. How terrible. Do keep them"
}
