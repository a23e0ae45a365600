// Finds the weights whose sum is closest to a target. That's NP-hard, so the search has a limit on
// its steps, and says whether it tried everything.
//
// It takes one count of weights at a time. Bars are much alike, so few counts can reach a target,
// and with the count fixed the heaviest and lightest possible sums rule out most choices.

pub data Goal { target: Int, max_difference: Int, max_count: Int }

pub data Outcome {
  // The positions of the best subset that was found, which is never empty. The smallest difference
  // is best, and then the smallest count.
  positions: List<Int>?,
  is_exhaustive: Bool,
  steps: Int,
}

// `weights` has to be in ascending order.
pub fn closest(weights: [Int], goal: Goal, max_steps: Int) -> Outcome {
  var search = Search.new(weights, goal)
  var counts = List.filled_by(min(weights.size, goal.max_count), i => i + 1)
  var steps = 0, allowance = 2

  // Each count gets a few steps before any gets many, so a hopeless one can't use them all up.
  // It takes a step for each weight to reach the first subset, so a larger count gets more.
  while not counts.is_empty() and steps < max_steps {
    var unfinished = List<Int>()
    for count in counts {
      if not search.may_improve(count, goal.target) { continue }
      granted = min(allowance * (count + 8), max_steps - steps)
      search.steps_left = granted
      search.explore(count, weights.size, goal.target)
      steps += granted - search.steps_left
      if search.steps_left > 0 { continue }

      unfinished.push(count)
      extra = min(granted, max_steps - steps)
      search.steps_left = extra
      search.explore_from_below(count, goal.target)
      steps += extra - search.steps_left
    }

    counts = unfinished
    allowance *= 4
  }

  is_exhaustive = not counts.any(count => search.may_improve(count, goal.target))
  Outcome { positions: search.best.map(best => best.positions()), is_exhaustive, steps }
}

// Some positions, and the `count` neighboring ones that come just before `end`.
data Subset { picked: List<Int>, end: Int, count: Int }

fn Subset.positions(self) -> List<Int> { @picked + List.filled_by(@count, i => @end - 1 - i) }

type Search {
  weights: [Int],
  sums: List<Int>,  // sums[i] is the sum of the first i weights.
  picked: List<Int> = [],
  steps_left: Int = 0,
  best: Subset? = none,
  best_difference: Int,
  best_count: Int,
}

fn Search.new(weights: [Int], goal: Goal) -> Search {
  var sums: List<Int> = [0]
  for i, weight in weights { sums.push(sums[i] + weight) }
  Search { weights, sums, best_difference: goal.max_difference, best_count: goal.max_count + 1 }
}

// The sum of the `count` weights that come just before `end`.
fn Search.run_sum(self, end: Int, count: Int) -> Int { @sums[end] - @sums[end - count] }

fn Search.is_better(self, difference: Int, count: Int) -> Bool {
  (difference, count) < (@best_difference, @best_count)
}

fn Search.may_improve(self, count: Int, target: Int) -> Bool {
  least_excess = @run_sum(count, count) - target
  least_shortfall = target - @run_sum(@weights.size, count)
  @is_better(max(max(least_excess, least_shortfall), 0), count)
}

// Keeps what's been picked so far, along with a run, if that's the best subset yet.
fn Search.offer(edit self, end: Int, count: Int, wanted: Int) {
  difference = (@run_sum(end, count) - wanted).abs()
  if not @is_better(difference, @picked.size + count) { return }
  @best = Subset { picked: @picked, end, count }
  @best_difference = difference
  @best_count = @picked.size + count
}

// The first position before `end` whose weight, with the `count - 1` before it, reaches `wanted`.
// It's `end` if there's none.
fn Search.first_reaching(self, count: Int, end: Int, wanted: Int) -> Int {
  var low = count - 1, high = end
  while low < high {
    middle = (low + high) / 2
    if @run_sum(middle + 1, count) < wanted { low = middle + 1 } else { high = middle }
  }

  low
}

// The last position before `end` that has the same weight as `at`.
fn Search.last_equal(self, at: Int, end: Int) -> Int {
  if at + 1 == end or @weights[at + 1] != @weights[at] { return at }
  @weights[..end].partition_point(weight => weight <= @weights[at]) - 1
}

// Tries the ways to add `count` more weights from before `end`, choosing the heaviest of them
// first.
fn Search.explore(edit self, count: Int, end: Int, wanted: Int) {
  decreases count

  first = @first_reaching(count, end, wanted)
  var next = first
  while next < end and @steps_left > 0 and @is_better(0, @picked.size + count) {
    @steps_left -= 1

    // Of equal weights only the last is tried, since it leaves the most to choose from.
    heaviest = @last_equal(next, end)
    rest = wanted - @weights[heaviest]
    @picked.push(heaviest)
    if @run_sum(count - 1, count - 1) >= rest {
      // Even the lightest companions reach the target, so any other choice is further over it.
      @offer(count - 1, count - 1, rest)
      next = end
    } else {
      // allow(deep-input): each level takes one weight, so the goal's max_count limits the depth.
      @explore(count - 1, heaviest, rest)
      next = heaviest + 1
    }

    _ = @picked.pop()
  }

  // Every choice from before `first` falls short, and this one by the least.
  if first >= count { @offer(first, count, wanted) }
}

// `explore` begins with a run that reaches the target, and makes it lighter. If the weights have a
// gap, as between kilobars and large bars, that may never come close, and the subsets that do are
// too far along in its order. So this begins with the heaviest run that falls short, swaps one
// weight after another for the heaviest that fits, and explores what's left.
fn Search.explore_from_below(edit self, count: Int, target: Int) {
  start = @first_reaching(count, @weights.size, target) - count
  if start < 0 { return }

  var end = @weights.size, wanted = target
  for kept in reverse 1..count {
    // The run still has its lightest `kept` weights, and then the one at `at`.
    at = start + kept
    room = wanted - @run_sum(at, kept)
    heaviest = @weights[..end].partition_point(weight => weight <= room) - 1
    if heaviest == at or @steps_left == 0 { break }
    @steps_left -= 1
    @picked.push(heaviest)
    wanted -= @weights[heaviest]
    end = heaviest
  }

  @explore(count - @picked.size, end, wanted)
  @picked.clear()
}
