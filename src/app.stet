// The state of the interface, and what the planner can do to it. There are no ports here.
import ./network { Network, Row }

pub data App { network: Network, row: Size = 0 }

pub fn App.new() -> App {
  network = Network.of([Row { name: "OLT", part: :olt }]) catch _ { panic("an OLT is a network") }
  App { network }
}
