// The treaty, in the language of diplomacy.
import fields
import ../rules/cloth { Family }
import ../rules/dinner { Dish }
import ../rules/names { Names }
import ../rules/series { Series }
import ../rules/standings { Standings }
import ../rules/survey { Verdict }
import ../rules/treaty { Article, Clause, Treaty }

pub const title = "The Treaty of Sunday Dinner"

pub const preamble = "Whereas the Town and Country branches of this family cannot be trusted to pass things nicely, and whereas it is all getting cold, the parties agree as follows."

// Each family has its article even if it won nothing. The others appear only if they're needed.
pub fn printed_articles(treaty: Treaty) -> List<Article> {
  claim every dish: Dish {
    result.sum(article => article.dishes.count(listed => listed == dish)) == 1
  }

  claim every article in result {
    every dish in article.dishes { treaty.verdict(dish) == article.verdict }
  }

  treaty.articles().filter(article => article.verdict is :won(_) or not article.dishes.is_empty())
}

pub fn numeral(index: Int) -> Str { ["I", "II", "III", "IV", "V", "VI"][index] }

pub fn heading(verdict: Verdict, treaty: Treaty) -> Text {
  match verdict {
    :won(family) => "Won by {family.label}, for {treaty.score(family).with_noun("point", "points")}"
    :stranded(family) => "Stranded in {family.label} territory, for no points"
    :neutral => "Neutral, for no points"
  }
}

pub fn entry(clause: Clause) -> Text {
  if not clause.is_leftover() { return clause.dish.label }
  "{clause.dish.label} (leftover, worth {clause.points()})"
}

pub fn provision(article: Article) -> Str {
  match article.verdict {
    :won(_) if article.dishes.is_empty() => "Nothing at all. There are crackers in the car."
    :won(:town) => "To be held in perpetuity, leftovers included."
    :won(:country) => "To have and to hold, with no remarks about portions."
    :stranded(:town) => "There being no road home, the dog shall administer."
    :stranded(:country) => "Being out of all reach, ceded to the cat."
    :neutral => "To be stared at politely until somebody cracks."
  }
}

pub fn outcome(treaty: Treaty) -> Text {
  winner = treaty.winner() else return "Honors are even, at {treaty.score(:town)} each"
  "{winner.label} prevails, {treaty.score(winner)} to {treaty.score(winner.rival())}"
}

pub fn penalty(treaty: Treaty) -> Text {
  winner = treaty.winner() else return "Town shall wash, and Country shall dry."
  "{winner.rival().label} shall do the washing-up, and be gracious about it."
}

// This follows a player's name in their signature.
pub fn on_behalf_of(family: Family) -> Text { ", for {family.label}" }

pub fn which_dinner(series: Series) -> Text {
  "Dinner {series.number()} of {series.length.dinners}"
}

pub data Row { name: Text, town: Int, country: Int }

pub Row is fields.Fields

// There's one for each finished dinner, and then the totals.
pub fn rows(standings: Standings) -> List<Row> {
  var all = List<Row>()
  for i, treaty in standings.treaties {
    all.push(Row {
      name: "Dinner {i + 1}",
      town: treaty.score(:town),
      country: treaty.score(:country),
    })
  }

  all.push(Row { name: "Totals", town: standings.total(:town), country: standings.total(:country) })
  all
}

pub const adjournment =
  "The parties adjourn. Any dish that went unwon shall be served again, for one point more."

pub fn match_outcome(standings: Standings) -> Text {
  winner =
    standings.leader() else return "The match leaves honors even, at {standings.total(:town)} each"
  "{winner.label} takes the match, {standings.total(winner)} to {standings.total(winner.rival())}"
}

pub const summons = "Be it known to all relations, however distant:"

pub fn decree(standings: Standings) -> Text {
  winner = standings.leader()
    else return "The carving knife shall be held jointly, and with great care, until next time."
  "{winner.label} shall have the head of the table and the good chair, and may bring this up at weddings. {winner.rival().label} shall say that it was only a game."
}

// The treaty as plain text, to send to the relatives who missed it.
pub fn transcript(series: Series) -> Text {
  treaty = series.treaty()
  var lines: List<Text> = [title, "{outcome(treaty)}.", ""]
  if series.is_match() { lines.insert(1, which_dinner(series)) }
  for i, article in printed_articles(treaty) {
    names = article.dishes.map(dish => entry(treaty.clause(dish))).join(", ")
    listing = if names.is_empty() { "" } else { ": {names}" }
    lines.push("{numeral(i)}. {heading(article.verdict, treaty)}{listing}. {provision(article)}")
  }

  lines.push(penalty(treaty))
  if series.is_match() { lines.append(standings_in_words(series)) }
  lines.append(signatures_in_words(series.signed_by()))
  lines.join("\n")
}

fn standings_in_words(series: Series) -> List<Text> {
  standings = series.standings()
  var lines: List<Text> = ["", "The standings"]
  for row in rows(standings) {
    lines.push("{row.name}: Town {row.town}, Country {row.country}")
  }

  lines.push(
    if series.is_at_last_dinner() {
      "{match_outcome(standings)}. {decree(standings)}"
    } else {
      adjournment
    }
  )
  lines
}

fn signatures_in_words(signers: Names) -> List<Text> {
  lines = Family.all.filter_map(
    family => signers.for_family(family).map(name => "Signed: {name}{on_behalf_of(family)}")
  )
  if lines.is_empty() { [] } else { [""] + lines }
}
