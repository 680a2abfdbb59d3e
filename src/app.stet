// The state of the interface, and what the planner can do to it. There are no ports here.
import ./document { Document }
import ./plan { Plan }

pub data App { document: Document, row: Size = 0 }

pub fn App.new(take plan: Plan) -> App { App { document: Document.new(plan) } }
