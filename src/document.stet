// A plan together with all that's worked out from it.
import ./light
import ./light { Survey }
import ./plan { Plan }

// The interface copies its state at every key, so the large parts are frozen.
pub type Document { pub readonly plan: Frozen<Plan>, pub readonly survey: Frozen<Survey> }
  // The light that's shown is never out of date.
  claim @survey.levels.size == @plan.network.rows.size
  claim every at, level in @survey.levels {
    level == light.reaching(@plan.network, @plan.budget, @plan.stock, at)
  }

pub fn Document.new(take plan: Plan) -> Document {
  Document { survey: Frozen.of(plan.survey()), plan: Frozen.of(plan) }
}
