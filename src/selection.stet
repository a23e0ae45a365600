// Chooses the bars for a withdrawal, or a handover by amount. planner.stet proposes them, and a
// check here has the last word.
import ./gold { Demand, PureMg }
import ./planner

// The most bars that one move may have, which is about 125 tonnes of standard ones.
pub const max_bars = 10_000

pub data StockBar {
  id: Int,
  compartment_id: Int,
  pure_mg: PureMg,
  is_reserved: Bool,
  is_disputed: Bool,
}

pub type Refusal = not_enough_gold | no_selection | search_gave_up

fn StockBar.is_available(self) -> Bool { not @is_reserved and not @is_disputed and @pure_mg > 0 }

// Returns the bars in order of their ids.
pub fn choose(stock: [StockBar], demand: Demand) -> List<StockBar> {
  claim if succeeds {
    (result.sum(bar => bar.pure_mg) - demand.pure_mg).abs() <= demand.tolerance_mg
  }

  claim if succeeds {
    every bar in result {
      stock.has(bar) and not bar.is_reserved and not bar.is_disputed
    }
  }

  // Nobody is offered a bar that's known to hold no gold.
  claim if succeeds { result.all(bar => bar.pure_mg > 0) }

  // No bar is counted twice.
  claim if succeeds {
    every i in 1..result.size { result[i - 1].id < result[i].id }
  }

  // An officer is told that there isn't enough gold exactly when the free bars fall short.
  claim (fails Refusal.not_enough_gold)
    == (stock.sum(bar => if bar.is_reserved or bar.is_disputed { 0 } else { bar.pure_mg })
      < demand.pure_mg - demand.tolerance_mg)

  var items = List<planner.Item>()
  for at, bar in stock {
    if bar.is_available() {
      items.push(planner.Item { at, compartment_id: bar.compartment_id, weight: bar.pure_mg })
    }
  }

  if items.sum(item => item.weight) < demand.pure_mg - demand.tolerance_mg {
    fail Refusal.not_enough_gold
  }

  positions = match planner.plan(items, demand, max_bars) {
    :found(found) => found
    :impossible => fail Refusal.no_selection
    :gave_up => fail Refusal.search_gave_up
  }

  bars = positions.map(at => stock[at]).sorted_by(bar => bar.id)
  if not is_acceptable(bars, demand) { panic("the planner proposed bars that break a rule") }
  bars
}

fn is_acceptable(bars: [StockBar], demand: Demand) -> Bool {
  for i in 1..bars.size {
    if bars[i - 1].id >= bars[i].id { return false }
  }

  bars.all(bar => bar.is_available()) and demand.is_met_by(bars.sum(bar => bar.pure_mg))
}
