// Works back from the homes to the best score that each site could reach, for any light that it
// might get, if the stock never ran out. A search can do no better, so this tells it where to look.
import ./budget { Budget }
import ./curve { Curve, Window, any_light, no_light, span_of }
import ./decibels { MicroDb }
import ./layout { Choice, Layout, Link }
import ./parts { Leg }

// What a search is after. It scores the homes that pass, and with `counts_room`, the room as well.
// No home may be harmed, and each one that some choice could make pass needs at least `spare`.
pub data Aim { spare: MicroDb, counts_room: Bool = false }

// `legs` has the curves of all that each site's legs feed, for the light that leaves them. A free
// output scores 1 if its light is in `lit`.
pub type Outlook { legs: List<[Curve; 2]>, lit: Window }

pub fn of(layout: Layout, budget: Budget, aim: Aim) -> Outlook {
  reaches = reaches_of(layout)
  passing = Window { low: budget.floor(), high: budget.ceiling() }
  var outlook = Outlook {
    // Light that can't arrive is ruled out, to keep the curves short.
    legs: reaches.map(reach => [Curve.only(reach[0]), Curve.only(reach[1])]),
    lit: if aim.counts_room { passing.plus(budget.cable_loss(budget.drop)) } else { no_light },
  }

  worth = if aim.counts_room { home_worth(layout) } else { 1 }
  for home in layout.homes {
    reach = reaches[home.link.site][Int(home.link.leg)].plus(-home.link.loss)

    // A home that no choice could make pass isn't held to the aim, or it would take the others'
    // light.
    could_pass = not reach.within(passing).is_empty()
    var allowed = if could_pass { passing.narrowed_by(aim.spare) } else { any_light }
    for figure in home.protected {
      level = figure else continue
      unharmed = passing.narrowed_by(min(budget.spare(level), 0))
      allowed = allowed.within(unharmed.plus(home.level - level))
    }

    outlook.add(home.link, Curve.only(allowed).plus(Curve.reward(passing, worth)))
  }

  for link in layout.open_ends { outlook.add(link, Curve.reward(outlook.lit, 1)) }
  for at, site in reverse layout.sites {
    :linked(link) = site.supply else continue
    var best = Curve.only(no_light)
    for choice in site.choices {
      best =
        best.best_of(outlook.through(at, choice, :main).plus(outlook.through(at, choice, :tap)))
    }

    outlook.add(link, best)
  }

  outlook
}

// What a home scores when room counts too. It's more than all the room that there could be.
pub fn home_worth(layout: Layout) -> Int { layout.sites.sum(site => site.fitted.ways()) + 1 }

// Adds the curve of what's at the far end of a link.
fn Outlook.add(edit self, link: Link, take curve: Curve) {
  edit on_leg = @legs[link.site][Int(link.leg)]
  on_leg = on_leg.plus(curve.before_loss(link.loss))
}

// The curve of one leg, for the light that enters the site.
fn Outlook.through(self, site: Size, choice: Choice, leg: Leg) -> Curve {
  on_leg = @legs[site][Int(leg)]
  if choice.free_outputs(leg) == 0 or @lit.is_empty() {
    return on_leg.before_loss(choice.loss(leg))
  }

  on_leg.plus(Curve.reward(@lit, choice.free_outputs(leg))).before_loss(choice.loss(leg))
}

// The best score at and beyond a site that gets this light and this choice. It's none if a home
// would have less than it has to.
pub fn Outlook.score(self, site: Size, level: MicroDb, choice: Choice) -> Int? {
  var score = 0
  for leg in Leg.all {
    leaving = level - choice.loss(leg)
    score += try @legs[site][Int(leg)].at(leaving)
    if @lit.has(leaving) { score += choice.free_outputs(leg) }
  }

  score
}

// The best score of the whole layout.
pub fn Outlook.best_score(self, layout: Layout) -> Int? {
  var total = 0
  for at, site in layout.sites {
    :from_olt(level) = site.supply else continue
    total += try site.choices.filter_map(choice => @score(at, level, choice)).max()
  }

  total
}

// The least and the most light that could leave each site's legs.
fn reaches_of(layout: Layout) -> List<[Window; 2]> {
  var reaches = List<[Window; 2]>()
  for site in layout.sites {
    entering = match site.supply {
      :from_olt(level) => Window { low: level, high: level }
      :linked(link) => reaches[link.site][Int(link.leg)].plus(-link.loss)
    }

    main = span_of(site.choices.map(choice => entering.plus(-choice.main_loss)))
    tap = span_of(site.choices.map(choice => entering.plus(-choice.tap_loss)))
    reaches.push([main, tap])
  }

  reaches
}
