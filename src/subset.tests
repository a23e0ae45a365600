import random

type Small = Int where 0 <= it <= 40
type Target = Int where 1 <= it <= 200
type Few = List<Small> where it.size <= 10

// The difference and the count of the best subset, found by trying every one.
fn best_of_all(weights: [Int], goal: Goal) -> (Int, Int)? {
  var scores = List<(Int, Int)>()
  for mask in 1..1 << weights.size {
    var sum = 0, count = 0
    for i, weight in weights {
      if (mask >> i) % 2 == 1 {
        sum += weight
        count += 1
      }
    }

    difference = (sum - goal.target).abs()
    if difference <= goal.max_difference and count <= goal.max_count {
      scores.push((difference, count))
    }
  }

  scores.min()
}

fn score(weights: [Int], target: Int, outcome: Outcome) -> (Int, Int)? {
  positions = try outcome.positions
  expect Set.of(positions).size == positions.size
  ((positions.sum(at => weights[at]) - target).abs(), positions.size)
}

test "it finds the best subset, and only calls a search exhaustive if it has" (
  few: Few,
  target: Target,
  max_difference: Small,
  max_count: Small,
  few_steps: Small,
) {
  weights: List<Int> = few.map(weight => Int(weight)).sorted()
  goal = Goal { target, max_difference, max_count }
  outcome = closest(weights, goal, 100_000)
  expect outcome.is_exhaustive and score(weights, target, outcome) == best_of_all(weights, goal)

  hurried = closest(weights, goal, few_steps)
  expect hurried.steps <= few_steps
  if score(weights, target, hurried) is some((difference, count)) {
    expect difference <= max_difference and count <= max_count
  }

  if hurried.is_exhaustive {
    expect score(weights, target, hurried) == best_of_all(weights, goal)
  }
}

fn standard_bars(count: Int) -> List<Int> {
  var rng = random.new(7)
  List.filled_by(count, _ => 10_900_000 + rng.below(2_500_000)).sorted()
}

test "among many standard bars, it meets a target to the milligram" {
  (size, count) = each((60, 30), (200, 5), (200, 100), (4_000, 3), (4_000, 80), (4_000, 3_900))
  weights = standard_bars(size)
  target = count * 12_150_000 + 123_457
  outcome = closest(weights, Goal { target, max_difference: 0, max_count: size }, 1_000_000)
  expect outcome.positions is some(found) and found.sum(at => weights[at]) == target
}

test "it gives up within its steps when no subset fits but it can't tell" {
  even = standard_bars(200).map(weight => weight * 2)
  outcome = closest(even, Goal { target: 2_400_000_001, max_difference: 0, max_count: 200 }, 5_000)
  expect outcome == Outcome { positions: none, is_exhaustive: false, steps: 5_000 }
}

test "identical bars don't slow it down" {
  weights = List.filled(500, 999_900) + List.filled(500, 12_400_000)
  goal = Goal { target: 1_000_000_001, max_difference: 0, max_count: 1_000 }
  outcome = closest(weights, goal, 1_000_000)
  expect outcome.is_exhaustive and outcome.positions is none
}
