import random

// The fewest groups that can meet the demand, found by trying every set of weights.
fn fewest_of_all(groups: [List<Int>], demand: Demand) -> Int? {
  var fewest = Map.of_pairs([(0, 0)])  // By the sum that they make.
  for weights in groups {
    before = copy fewest
    for mask in 1..1 << weights.size {
      added = List.filled_by(weights.size, i => weights[i] * ((mask >> i) % 2)).sum()
      for sum, count in before {
        edit least = fewest.get_or_insert(sum + added, count + 1)
        least = min(least, count + 1)
      }
    }
  }

  fewest.keys()
    .filter(sum => (sum - demand.pure_mg).abs() <= demand.tolerance_mg)
    .map(sum => fewest[sum])
    .min()
}

test "it finds weights exactly when that many groups have some that fit" {
  var rng = random.new(each(0..1_000))
  groups = List
    .filled_by(rng.below(7), _ => {
      (lightest, spread) = (1 + rng.below(200), 1 + rng.below(20))
      List.filled_by(1 + rng.below(5), _ => lightest + rng.below(spread))
    })
    .sorted_by(weights => -weights.sum())

  tolerance_mg = rng.below(4)
  total = groups.sum(weights => weights.sum())
  demand = Demand { pure_mg: tolerance_mg + 1 + rng.below(total + 1), tolerance_mg }
  fewest = fewest_of_all(groups, demand)
  for count in 1..=7 {
    var search = Search.new(1_000_000)
    found = search.find(groups, count, demand)
    expect (found is not none) == (fewest is some(needed) and needed <= count)
    positions = found else continue
    expect Set.of(positions).size == positions.size
    expect Set.of(positions.map(position => position.group)).size <= count
    sum = positions.sum(position => groups[position.group][position.at])
    expect (sum - demand.pure_mg).abs() <= tolerance_mg
  }
}

test "it gives up when it runs out of steps, or has too many spans" {
  (size, max_steps) = each((10, 100), (40, Int.max_value()))
  var rng = random.new(1), search = Search.new(max_steps)
  even = List.filled_by(size, _ => 2 + 2 * rng.below(400_000_000))
  demand = Demand { pure_mg: even.sum() / 4 * 2 + 1, tolerance_mg: 0 }
  expect search.find([even], 1, demand) fails GaveUp {}
}
