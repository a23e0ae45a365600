import random
import ./gold { ToleranceMg, WantedMg }

fn free_bar(id: Int, compartment_id: Int, pure_mg: PureMg) -> StockBar {
  StockBar { id, compartment_id, pure_mg, is_reserved: false, is_disputed: false }
}

// Makes a vault from each compartment's weights. Bars and compartments are numbered from 1.
fn vault(compartments: [List<Int>]) -> List<StockBar> {
  var stock = List<StockBar>()
  for at, weights in compartments {
    for weight in weights { stock.push(free_bar(stock.size + 1, at + 1, weight)) }
  }

  stock
}

fn chosen_ids(stock: [StockBar], pure_mg: WantedMg, tolerance_mg: ToleranceMg) -> List<Int> {
  choose(stock, Demand { pure_mg, tolerance_mg }).map(bar => bar.id)
}

test "one compartment beats a closer match from two, unless the tolerance rules it out" {
  stock = vault([[50, 53], [47], [30]])
  expect chosen_ids(stock, 100, 3) == [1, 2]
  expect chosen_ids(stock, 100, 2) == [2, 3]
}

test "a closer match beats fewer bars, and fewer bars break a tie" {
  expect chosen_ids(vault([[99], [60, 40]]), 100, 5) == [2, 3]
  expect chosen_ids(vault([[60, 40, 70], [100]]), 100, 5) == [4]
}

test "it says why there's no selection" {
  expect chosen_ids([], 100, 5) fails :not_enough_gold
  expect chosen_ids(vault([[40, 54]]), 100, 5) fails :not_enough_gold
  expect chosen_ids(vault([[70, 70, 70]]), 100, 5) fails :no_selection
}

test "a selection has at most max_bars" {
  stock = vault([List.filled(max_bars + 1, 10)])
  expect chosen_ids(stock, max_bars * 10, 0).size == max_bars
  expect chosen_ids(stock, max_bars * 10 + 10, 0) fails :no_selection
}

test "the check refuses each kind of bad selection" {
  (a, b, demand) =
    (free_bar(1, 1, 50), free_bar(2, 1, 50), Demand { pure_mg: 100, tolerance_mg: 0 })
  expect is_acceptable([a, b], demand)
  expect not is_acceptable([a], demand) and not is_acceptable([a, a], demand)
  expect not is_acceptable([a, StockBar { ..b, is_reserved: true }], demand)
  expect not is_acceptable([a, StockBar { ..b, is_disputed: true }], demand)
  expect not is_acceptable([a, b, free_bar(3, 1, 0)], demand)
}

// The compartments opened, the difference and the number of bars.
fn cost(bars: [StockBar], demand: Demand) -> (Int, Int, Int) {
  opened = Set.of(bars.map(bar => bar.compartment_id))
  (opened.size, (bars.sum(bar => bar.pure_mg) - demand.pure_mg).abs(), bars.size)
}

fn least_cost_of_all(stock: [StockBar], demand: Demand) -> (Int, Int, Int)? {
  var costs = List<(Int, Int, Int)>()
  for mask in 1..1 << stock.size {
    bars = stock.filter(bar => (mask >> bar.id) % 2 == 1)
    if bars.any(bar => bar.is_reserved or bar.is_disputed or bar.pure_mg == 0) { continue }
    if cost(bars, demand).1 <= demand.tolerance_mg { costs.push(cost(bars, demand)) }
  }

  costs.min()
}

test "in a small vault, it does as well as trying every set of bars" (seed: u32) {
  var rng = random.new(seed)
  (lightest, spread) = if seed % 2 == 0 { (0, 60) } else { (1_090, 250) }
  stock = List.filled_by(rng.below(12), id => StockBar {
    id,
    compartment_id: rng.below(5),
    pure_mg: lightest + rng.below(spread),
    is_reserved: rng.below(10) == 0,
    is_disputed: rng.below(10) == 0,
  })

  tolerance_mg = rng.below(spread / 6)
  some_bars = stock.filter(_ => rng.below(2) == 0).sum(bar => bar.pure_mg)
  demand = Demand { pure_mg: some_bars + tolerance_mg + 1 + rng.below(2), tolerance_mg }

  if least_cost_of_all(stock, demand) is some(least) {
    expect cost(choose(stock, demand), demand) == least
  } else {
    expect choose(stock, demand) fails :not_enough_gold | :no_selection
  }
}

// `count` compartments of `size` bars, which each weigh `lightest` plus less than `spread`.
fn filled(count: Int, size: Int, lightest: Int, spread: Int) -> List<List<Int>> {
  var rng = random.new(lightest)
  List.filled_by(count, _ => List.filled_by(size, _ => lightest + rng.below(spread)))
}

test "in a large vault, it's exact and opens no more than the gold takes up" {
  (pure_mg, opened) = each((50_000_000, 1), (1_000_000_000, 1), (20_000_000_000, 4))
  demand = Demand { pure_mg, tolerance_mg: 10_000 }
  found = cost(choose(vault(filled(40, 500, 10_900_000, 2_500_000)), demand), demand)
  expect (found.0, found.1) == (opened, 0)
}

test "it finds the three kinds of bar that a demand needs, among many compartments" {
  stock =
    vault(filled(60, 300, 12_500_000, 10) + filled(30, 5, 999_900, 10) + filled(30, 5, 99_990, 2))
  demand = Demand { pure_mg: 1_003_300_000, tolerance_mg: 2_000 }
  expect cost(choose(stock, demand), demand).0 == 3
}

test "a search that runs out of steps doesn't say that there's no selection" {
  even = filled(3, 100, 5_450_000, 1_250_000).map(weights => weights.map(weight => weight * 2))
  expect chosen_ids(vault(even), 1_200_000_001, 0) fails :search_gave_up
}

test "a demand for thousands of bars is met to the milligram" {
  demand = Demand { pure_mg: 6_000 * 12_150_000 + 1_234, tolerance_mg: 0 }
  expect cost(choose(vault(filled(5, 10_000, 10_900_000, 2_500_000)), demand), demand).0 == 1
}

test "it fills an order for five large bars and a kilobar, to within 10 g" {
  stock = vault([filled(1, 300, 12_440_000, 20_000)[0] + filled(1, 300, 999_900, 300)[0]])
  demand = Demand { pure_mg: 5 * 12_450_000 + 1_000_000, tolerance_mg: 10_000 }
  expect choose(stock, demand).size == 6
}

// Each kind's least pure content and its spread: 400 oz bars of fine gold, of coin gold and of all
// sorts, 100 oz bars, and kilobars.
const kinds: List<(Int, Int)> = [
  (12_440_000, 20_000),
  (11_400_000, 20_000),
  (10_900_000, 2_500_000),
  (3_110_000, 5_000),
  (999_900, 300),
]

// The search has a limit, so this isn't promised of every vault. These are a fixed sample.
test "with two kinds of bar, it does as well as the bars that an order was made from" {
  set_time_limit(120s)
  var rng = random.new(each(0..200))
  (usual, odd) = (kinds[rng.below(kinds.size)], kinds[rng.below(kinds.size)])
  (odd_percent, taken_percent) = ([1, 10, 50][rng.below(3)], [2, 10, 50, 90][rng.below(4)])
  stock = vault(List.filled_by(2 + rng.below(10), _ => List.filled_by(20 + rng.below(400), _ => {
    (lightest, spread) = if rng.below(100) < odd_percent { odd } else { usual }
    lightest + rng.below(spread)
  })))

  opened = 1 + rng.below(2)
  known = stock.filter(bar => {
    bar.id == 1 or (bar.compartment_id <= opened and rng.below(100) < taken_percent)
  })

  pure_mg = known.sum(bar => bar.pure_mg) - 10_000 + rng.below(20_001)
  demand = Demand { pure_mg, tolerance_mg: 10_000 }
  expect cost(choose(stock, demand), demand).0 <= cost(known, demand).0
}

// The compartments hold 400 oz bars, 100 oz bars and kilobars in turn.
fn sorted_vault(compartment_count: Int, size: Int) -> List<StockBar> {
  List.filled_by(compartment_count * size, k => {
    (lightest, spread) = kinds[[0, 3, 4][k / size % 3]]
    free_bar(k + 1, k / size + 1, lightest + k * 7_919 % spread)
  })
}

test "when each compartment has one kind of bar, it opens the fewest" {
  (compartment_count, size, pure_mg, tolerance_mg, fewest) = each(
    (12, 10, 143_830_000, 10_000, 3),
    (12, 10, 124_070_000, 10_000, 3),
    (30, 10, 128_270_000, 100_000, 3),
    (120, 15, 147_950_000, 50_000, 2),
  )
  demand = Demand { pure_mg, tolerance_mg }
  expect cost(choose(sorted_vault(compartment_count, size), demand), demand).0 == fewest
}

// Up to 120 compartments and 1,800 bars. Some vaults have a kind of bar in each compartment, and
// some have strays too. In some, all the bars of a kind weigh the same.
fn random_vault(edit rng: random.Rng) -> List<StockBar> {
  count = [3, 6, 12, 30, 60, 120, 1 + rng.below(120)][rng.below(7)]
  size = if rng.below(2) == 0 { 1_800 / count } else { 1 + rng.below(1_800 / count) }
  if rng.below(2) == 0 { return sorted_vault(count, size) }

  (stray_percent, is_uniform) = ([0, 10, 100][rng.below(3)], rng.below(4) == 0)
  vault(List.filled_by(count, _ => {
    usual = rng.below(kinds.size)
    List.filled_by(size, _ => {
      (lightest, spread) =
        kinds[if rng.below(100) < stray_percent { rng.below(kinds.size) } else { usual }]
      if is_uniform { lightest } else { lightest + rng.below(spread) }
    })
  }))
}

test "an order that's drawn from up to three compartments opens no more than that" {
  set_time_limit(120s)
  var rng = random.new(each(0..600))
  stock = random_vault(edit rng)
  var known = List<StockBar>()
  for _ in 0..[1, 2, 3, 3][rng.below(4)] {
    first = stock[rng.below(stock.size)]
    if known.any(bar => bar.compartment_id == first.compartment_id) { continue }
    percent = rng.below(110)
    known += stock.filter(bar => {
      bar == first or (bar.compartment_id == first.compartment_id and rng.below(100) < percent)
    })
  }

  // The known bars are often at the very edge of the tolerance.
  tolerance_mg = if rng.below(2) == 0 { 10_000 } else { 10_000 + rng.below(90_001) }
  off = [-tolerance_mg, tolerance_mg, rng.below(2 * tolerance_mg) - tolerance_mg][rng.below(3)]
  demand = Demand { pure_mg: known.sum(bar => bar.pure_mg) + off, tolerance_mg }
  expect cost(choose(stock, demand), demand).0 <= cost(known, demand).0
}
