// Who gets what. The page draws up a treaty after every move of a cap, and signs the last one.
import ./cloth { Cap, Family }
import ./dinner { Dinner, Dish, Plate }
import ./leftovers { Leftovers }
import ./survey { Survey, Verdict, is_just }

// `extra` is what the dish has gained as a leftover.
pub data Clause { key dish: Dish, verdict: Verdict, extra: Size }

// What the dish is worth at this dinner.
pub fn Clause.points(self) -> Int { @dish.points + @extra }

pub fn Clause.is_leftover(self) -> Bool { @extra > 0 }

// The dishes that share a verdict.
pub data Article { key verdict: Verdict, dishes: List<Dish> }

pub type Treaty { pub readonly clauses: List<Clause> }
  claim @clauses.map(clause => clause.dish) == Dish.all

pub fn Treaty.new(dinner: Dinner, survey: Survey, leftovers: Leftovers) -> Treaty {
  claim every i, plate in dinner.plates {
    result.clauses[i].dish == plate.dish
      and is_just(result.clauses[i].verdict, plate.at, survey.caps)
      and result.clauses[i].extra == leftovers.extra(plate.dish)
  }

  Treaty {
    clauses: dinner.plates.map(plate => Clause {
      dish: plate.dish,
      verdict: survey.verdict(plate.at),
      extra: leftovers.extra(plate.dish),
    }),
  }
}

pub fn Treaty.clause(self, dish: Dish) -> Clause {
  claim @clauses.has(result) and result.dish == dish

  @clauses[Int(dish)]
}

pub fn Treaty.verdict(self, dish: Dish) -> Verdict {
  claim any clause in @clauses { clause.dish == dish and clause.verdict == result }

  @clause(dish).verdict
}

// What this dinner leaves for the next.
pub fn Treaty.leftovers(self) -> Leftovers {
  claim every dish: Dish {
    result.extra(dish) == if @verdict(dish) is :won(_) { 0 } else { @clause(dish).extra + 1 }
  }

  Leftovers.from_extras(@clauses.map(clause => if clause.verdict is :won(_) {
    0
  } else {
    clause.extra + 1
  }))
}

pub fn Treaty.dishes(self, verdict: Verdict) -> List<Dish> {
  claim every dish: Dish {
    result.count(listed => listed == dish) == if @verdict(dish) == verdict { 1 } else { 0 }
  }

  Dish.all.filter(dish => @verdict(dish) == verdict)
}

fn Treaty.article(self, verdict: Verdict) -> Article {
  Article { verdict, dishes: @dishes(verdict) }
}

pub fn Treaty.articles(self) -> List<Article> {
  // Every dish is listed exactly once, and under its own verdict.
  claim every dish: Dish {
    result.sum(article => article.dishes.count(listed => listed == dish)) == 1
  }

  claim every article in result {
    every dish in article.dishes { @verdict(dish) == article.verdict }
  }

  [
    @article(:won(:town)), @article(:won(:country)), @article(:stranded(:town)),
    @article(:stranded(:country)), @article(:neutral),
  ]
}

// What the dishes with this verdict are worth.
pub fn Treaty.worth(self, verdict: Verdict) -> Int {
  @clauses.sum(clause => if clause.verdict == verdict { clause.points() } else { 0 })
}

pub fn Treaty.score(self, family: Family) -> Int {
  claim result
    == @clauses.filter(clause => clause.verdict == :won(family)).sum(clause => clause.points())

  @worth(:won(family))
}

// It's none for a draw.
pub fn Treaty.winner(self) -> Family? {
  claim every family: Family {
    (result == family) == (@score(family) > @score(family.rival()))
  }

  Family.all.first_where(family => @score(family) > @score(family.rival()))
}

// Nothing is counted twice, and whatever is stranded or neutral is missing from both scores.
pub proof fn points_add_up(treaty: Treaty) {
  spec unscored =
    treaty.worth(:stranded(:town)) + treaty.worth(:stranded(:country)) + treaty.worth(:neutral)
  claim treaty.score(:town) + treaty.score(:country) + unscored
    == treaty.clauses.sum(clause => clause.points())

  clauses_add_up(treaty.clauses)
}

proof fn clauses_add_up(clauses: [Clause]) {
  claim worth(clauses, :won(:town))
      + worth(clauses, :won(:country))
      + worth(clauses, :stranded(:town))
      + worth(clauses, :stranded(:country))
      + worth(clauses, :neutral)
    == clauses.sum(clause => clause.points())

  if clauses.size > 0 { clauses_add_up(clauses[..clauses.size - 1]) }
}

spec fn worth(clauses: [Clause], verdict: Verdict) -> Int {
  clauses.sum(clause => if clause.verdict == verdict { clause.points() } else { 0 })
}
