// All that a planner enters, and its file.
import json { Json }
import system
import ./budget { Budget }
import ./light { Survey }
import ./network { Network, Row }
import ./stock { Stock, least_loss_message }

pub data Plan { network: Network, budget: Budget = Budget {}, stock: Stock = Stock.common() }
  where stock.items.all(item => item.impossible_leg() is none)

pub fn Plan.new() -> Plan {
  network = Network.of([Row { name: "OLT", part: :olt }]) catch _ { panic("an OLT is a network") }
  Plan { network }
}

pub fn Plan.survey(self) -> Survey { light.survey(@network, @budget, @stock) }

// A file may have been edited by hand, so its rows are checked again as they're read.
data Saved { rows: List<Row>, budget: Budget = Budget {}, stock: Stock = Stock.common() }
Saved is Json { is_saved = true }

pub fn Plan.to_json(self) -> Text {
  json.pretty(json.encode(Saved { rows: @network.rows, budget: @budget, stock: @stock })) + "\n"
}

pub data Unreadable { reason: Text }

pub Unreadable is Shown {
  fn text(self) -> LogLine { system.unquoted_line(@reason) }
}

// It has just the rows, the budget and the stock that this file does.
pub spec fn Plan.is_read_from(self, contents: [u8]) -> Bool {
  json.decode_strict<Saved>(contents) returns saved
    and @network.has_just(saved.rows)
    and @budget == saved.budget
    and @stock == saved.stock
}

pub fn Plan.from_json(contents: [u8]) -> Plan {
  claim if succeeds { result.is_read_from(contents) }

  saved = json.decode_strict<Saved>(contents) catch e { fail Unreadable { reason: "{e}" } }
  network = Network.of(saved.rows) catch refusal { fail Unreadable { reason: refusal.message() } }
  for item in saved.stock.items {
    if item.impossible_leg() is some(leg) {
      fail Unreadable { reason: least_loss_message(item.splitter, leg) }
    }
  }

  Plan { network, budget: saved.budget, stock: saved.stock }
}
