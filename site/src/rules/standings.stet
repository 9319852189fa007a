// How a match stands, going by the treaties that have been signed.
import ./cloth { Family }
import ./treaty { Treaty }

pub data Standings { treaties: List<Treaty> }

pub fn Standings.total(self, family: Family) -> Int {
  claim result == @treaties.map(treaty => treaty.score(family)).sum()

  @treaties.sum(treaty => treaty.score(family))
}

// It's none if honors are even.
pub fn Standings.leader(self) -> Family? {
  claim every family: Family {
    (result == family) == (@total(family) > @total(family.rival()))
  }

  Family.all.first_where(family => @total(family) > @total(family.rival()))
}
