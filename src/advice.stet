// Suggests splitters for a plan. The search proposes, the ranking picks, and advice_check decides
// whether that may be offered.
import ./advice_check
import ./layout { Scope }
import ./network { Network }
import ./plan { Plan }
import ./ranking { Most }
import ./search

// `suggestion` has the plan's rows in the same order. It's none if nothing better was found. Unless
// it was cut short, no harmless choice from stock lets more homes pass on paper.
pub data Advice { suggestion: Network?, is_cut_short: Bool }

pub fn advise(plan: Plan) -> Advice {
  claim if result.suggestion is some(network) {
    plan.stock.covers(network.parts()) and advice_check.is_harmless(plan, network)
  }

  claim if result.suggestion is some(network) {
    layout.differs_only_in_splitters(plan.network, network)
  }

  // However large the plan is, every splitter is tried everywhere.
  claim last layout.of(_, :anything) returned sites
    and last search.most_homes(layout: searched) returned _
    and identical(searched, sites)

  claim result.is_cut_short
    == any search.most_homes(_, _, _, _, _) returned outcome { outcome.is_cut_short }

  // The suggestion, or else the table, is in stock and lights as many homes as any search counted
  // on.
  claim every search.most_homes(_, _, _, _, _) returned outcome {
    if outcome.fitting is some(fitting) {
      advice_check.delivers(plan, result.suggestion else plan.network, fitting.score)
    }
  }

  (most, is_cut_short) = light_most_homes(plan)
  suggestion = suggestion_from(plan, most)
  if most is some(promise)
      and not advice_check.does_deliver(plan, suggestion else plan.network, promise.fitting.score) {
    panic("a suggestion lets as many homes pass as the search counted on")
  }

  Advice { suggestion, is_cut_short }
}

fn suggestion_from(plan: Plan, most: Most?) -> Network? {
  proved require if most is some(start) { start.layout.sits_on(plan.network) }

  network = layout.refit(plan.network, try ranking.best_parts(plan, most))
  if not advice_check.is_allowed(plan, network) {
    panic("a suggestion is made only of entries that were allowed")
  }

  if network.parts() != plan.network.parts() { network } else { none }
}

// Splitters of another size have less room or lose more, which is worth it only if more homes pass.
// Also returns whether a search was cut short.
fn light_most_homes(plan: Plan) -> (Most?, Bool) {
  claim if result.0 is some(most) { most.layout.sits_on(plan.network) }

  claim every search.most_homes(_, _, _, _, _) returned outcome {
    if outcome.fitting is some(fitting) {
      result.0 is some(most) and most.fitting.score >= fitting.score
    }
  }

  var most: Most? = none, is_cut_short = false
  for scope in Scope.all {
    sites = layout.of(plan, scope)
    at_least = if most is some(found) { found.fitting.score + 1 } else { 0 }
    outcome = search.most_homes(sites, plan.budget, plan.stock, at_least)
    if outcome.is_cut_short { is_cut_short = true }
    if outcome.fitting is some(fitting) { most = Most { layout: sites, fitting } }
  }

  (most, is_cut_short)
}
