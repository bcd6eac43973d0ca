// What it means for a dating to fit the observations and the evidence. The claims about dates are
// made in these terms, and none of this runs.
import ./evidence { Clue }
import ./sequence { keeps_order }
import ./site { Layer, Site }

// A year for each layer, and two for each clue, which only matter if that's a find. Unlike the
// years that can be written, these have no limit.
pub spec data Dating { laid: List<Int>, made: List<Int>, buried: List<Int> }

spec fn agrees(clue: Clue, laid: Int, made: Int, buried: Int) -> Bool {
  match clue.fact {
    :not_before(year) => laid >= year
    :not_after(year) => laid <= year
    :find(find) => (if find.is_intrusive { buried >= laid } else { buried == laid })
      and made <= buried
      and if find.made is some(span) { span.first <= made <= span.last }
  }
}

pub spec fn Dating.fits(self, site: Site, clues: [Clue]) -> Bool {
  @laid.size == site.names.size
    and @made.size == clues.size
    and @buried.size == clues.size
    and keeps_order(site.observations, @laid)
    and every at, clue in clues {
      clue.layer < @laid.size and agrees(clue, @laid[clue.layer], @made[at], @buried[at])
    }
}

pub spec fn can_be_dated(site: Site, clues: [Clue]) -> Bool {
  any dating: Dating { dating.fits(site, clues) }
}

// The year in which a layer was laid or a find was made, or a find's age when it was buried.
pub type Figure = laid(Layer) | made(find: Size) | age(find: Size)

pub spec fn Dating.value_of(self, figure: Figure) -> Int? {
  match figure {
    :laid(layer) => @laid.get(layer)
    :made(find) => @made.get(find)
    :age(find) => (try @buried.get(find)) - (try @made.get(find))
  }
}

// Whether a dating that fits gives the figure this value, and none gives it less.
pub spec fn is_least(value: Int, figure: Figure, site: Site, clues: [Clue]) -> Bool {
  (any dating: Dating {
    dating.fits(site, clues) and dating.value_of(figure) == value
  })
    and every dating: Dating {
      if dating.fits(site, clues) { dating.value_of(figure) is some(other) and other >= value }
    }
}

// Whether a dating that fits gives the figure this value, and none gives it more.
pub spec fn is_most(value: Int, figure: Figure, site: Site, clues: [Clue]) -> Bool {
  (any dating: Dating {
    dating.fits(site, clues) and dating.value_of(figure) == value
  })
    and every dating: Dating {
      if dating.fits(site, clues) { dating.value_of(figure) is some(other) and other <= value }
    }
}
