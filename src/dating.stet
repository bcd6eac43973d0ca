// What it means for a dating to fit the observations and the evidence. The claims about dates are
// made in these terms, and none of this runs.
import ./evidence { Clue }
import ./sequence { keeps_order }
import ./site { Site }

// A year for each layer, and one for each clue, which only matters if that's a find. Unlike the
// years that can be written, these have no limit.
pub spec data Dating { laid: List<Int>, made: List<Int> }

spec fn agrees(clue: Clue, laid: Int, made: Int) -> Bool {
  match clue.fact {
    :not_before(year) => laid >= year
    :not_after(year) => laid <= year
    :find(find) => made <= laid and if find.made is some(span) { span.first <= made <= span.last }
  }
}

pub spec fn Dating.fits(self, site: Site, clues: [Clue]) -> Bool {
  @laid.size == site.names.size
    and @made.size == clues.size
    and keeps_order(site.observations, @laid)
    and every at, clue in clues {
      clue.layer < @laid.size and agrees(clue, @laid[clue.layer], @made[at])
    }
}

pub spec fn can_be_dated(site: Site, clues: [Clue]) -> Bool {
  any dating: Dating { dating.fits(site, clues) }
}
