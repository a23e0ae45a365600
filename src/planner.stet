// Decides which compartments to open. Of the selections that are within tolerance, it prefers the
// fewest compartments, then the smallest difference, and then the fewest bars.
//
// `plan` has four stages. Each keeps the best selection so far, unless it finds a better one.
// 1. `search` looks among all the bars at once, where a selection is easiest to find. Only this
//    stage can say that there's none.
// 2. `narrow` tries to do without some of that selection's compartments.
// 3. `try_smallest_pools` starts from the other end, with the fullest compartment, then two, and so
//    on up to as many as the best selection opens.
// 4. `open_fewest` asks exactly whether any fewer will do, even if they aren't the fullest.
//
// The first three use subset.stet, which is quick in a vault of any size, but they only try some
// sets of compartments. The last uses reach.stet, which covers every set but costs more for each
// compartment that it may open. So it goes last, when the others have brought that number down.
//
// Its work is limited by a count of steps and not by the clock, so the same stock always gets the
// same answer. If the steps run out, it keeps the best that it has found.
import ./gold { Demand }
import ./reach
import ./subset

// A bar that may be chosen. `at` is how the caller knows it.
pub data Item { at: Int, compartment_id: Int, weight: Int }

pub type Plan = found(List<Int>) | impossible | gave_up

// Each of these takes a few tenths of a second at most.
const whole_vault_steps = 3_000_000
const narrowing_steps = 4_000_000
const pool_steps = 6_000_000
const reach_steps = 10_000_000

// An order that README.md promises the fewest compartments gets more. Few of those need a tenth.
const promised_reach_steps = 250_000_000

fn is_promised(items: [Item], demand: Demand) -> Bool {
  items.size <= 1_800 and demand.tolerance_mg >= 10_000
}

// A pool is some compartments whose bars are searched together. One with no selection can use every
// step that it's given, so each search gets only a share of its stage's. Narrowing has many pools
// to try, and needs just any selection from each, so its shares are small.
const searches_to_narrow = 64

// Pools of one size are tried fullest first, and the first few are the likeliest to do. So each
// gets a larger share, which it can spend on a smaller difference.
const searches_per_size = 8

// The last stage searches the compartments of each selection that it finds, for a closer one. No
// stage's limit counts those searches, so each gets as much as a pool of the third stage's first
// size, which has half of that stage's steps.
const refining_steps = pool_steps / 2 / searches_per_size

pub fn plan(items: [Item], demand: Demand, max_bars: Int) -> Plan {
  var planner = Planner { compartments: by_compartment(items), demand, max_bars }

  everything = List.filled_by(planner.compartments.size, i => i)
  outcome = planner.search(everything, whole_vault_steps)
  if planner.best is none and outcome.is_exhaustive { return :impossible }

  planner.narrow(narrowing_steps)
  planner.try_smallest_pools(pool_steps)
  planner.open_fewest(if is_promised(items, demand) { promised_reach_steps } else { reach_steps })
  best = planner.best else return :gave_up
  :found(best.items.map(item => item.at))
}

data Compartment { id: Int, items: List<Item>, total: Int }

// The fullest compartment comes first.
fn by_compartment(items: [Item]) -> List<Compartment> {
  var groups = Map<Int, List<Item>>()
  for item in items { groups.get_or_insert(item.compartment_id, []).push(item) }
  groups
    .map((id, group) => Compartment { id, items: group, total: group.sum(item => item.weight) })
    .sorted_by(compartment => (-compartment.total, compartment.id))
}

data Candidate { items: List<Item>, opened: Set<Int>, difference: Int }

fn Candidate.cost(self) -> (Int, Int, Int) { (@opened.size, @difference, @items.size) }

// Its methods take a pool as positions in `compartments`.
type Planner {
  compartments: List<Compartment>,
  demand: Demand,
  max_bars: Int,
  best: Candidate? = none,
}

// What a selection that opens `size` compartments has to do to be worth finding.
fn Planner.goal(self, size: Int) -> subset.Goal {
  target = @demand.pure_mg
  if @best is some(best) and best.opened.size <= size {
    max_count = if best.difference == 0 { best.items.size - 1 } else { @max_bars }
    return subset.Goal { target, max_difference: best.difference, max_count }
  }

  subset.Goal { target, max_difference: @demand.tolerance_mg, max_count: @max_bars }
}

// Searches one pool, and keeps its selection if that's the best yet. Gathering a bar is a step too.
fn Planner.search(edit self, pool: [Int], max_steps: Int) -> subset.Outcome {
  var items = pool.flat_map(at => @compartments[at].items)
  items.sort_by_int(item => item.weight)
  outcome = subset.closest(items.map(item => item.weight), @goal(pool.size), max(max_steps, 1))
  if outcome.positions is some(positions) { @offer(positions.map(at => items[at])) }
  subset.Outcome { ..outcome, steps: outcome.steps + items.size }
}

fn Planner.offer(edit self, take chosen: List<Item>) {
  opened = Set.of(chosen.map(item => item.compartment_id))
  difference = (chosen.sum(item => item.weight) - @demand.pure_mg).abs()
  candidate = Candidate { items: chosen, opened, difference }
  if not (@best is some(best) and best.cost() <= candidate.cost()) { @best = candidate }
}

fn Planner.best_pool(self) -> List<Int> {
  best = @best else return []
  List.filled_by(@compartments.size, i => i).filter(at => best.opened.has(@compartments[at].id))
}

// Tries to do without half of the best selection's compartments, then a quarter, and so on. This
// finds the few that matter when there are too many pools to try them all.
fn Planner.narrow(edit self, max_steps: Int) {
  var pool = @best_pool(), steps = 0
  var width = pool.size / 2, end = pool.size
  while width > 0 and steps < max_steps {
    start = max(end - width, 0)
    steps += @search(pool[..start] + pool[end..], max_steps / searches_to_narrow).steps
    if @best is some(best) and best.opened.size < pool.size {
      pool = @best_pool()
      steps += @compartments.size
      width = min(width, pool.size / 2)
      end = pool.size
    } else if start == 0 {
      width /= 2
      end = pool.size
    } else {
      end = start
    }
  }
}

// Tries every pool of one compartment that holds enough gold, then of two, and so on. One size gets
// at most half of the steps that are left.
fn Planner.try_smallest_pools(edit self, max_steps: Int) {
  var totals: List<Int> = [0]  // totals[i] is the gold in the first i compartments.
  for i, compartment in @compartments { totals.push(totals[i] + compartment.total) }
  needed = @demand.pure_mg - @demand.tolerance_mg

  var steps_left = max_steps
  for size in totals.partition_point(total => total < needed)..totals.size {
    if steps_left <= 0 or (@best is some(best) and best.opened.size < size) { return }
    allowed = steps_left / 2
    var pool = List.filled_by(size, i => i), steps = 0
    loop {
      steps += @search(pool, allowed / searches_per_size).steps
      if steps >= allowed or not advance(edit pool, totals, needed) { break }
    }

    steps_left -= steps
  }
}

// Moves on to the next pool of the same size that holds `needed`, or returns false if there's none.
fn advance(edit pool: List<Int>, totals: [Int], needed: Int) -> Bool {
  var kept = pool.sum(at => totals[at + 1] - totals[at])
  for slot in reverse 0..pool.size {
    kept -= totals[pool[slot] + 1] - totals[pool[slot]]

    // The fullest way to go on from this slot is with the compartments that come straight after it.
    start = pool[slot] + 1
    end = start + pool.size - slot
    if end < totals.size and kept + totals[end] - totals[start] >= needed {
      for i in slot..pool.size { pool[i] = start + i - slot }
      return true
    }
  }

  false
}

// The pools that were tried are the fullest, but an order may need emptier compartments for their
// smaller bars. So this asks whether any one compartment will do, then any two, and so on.
fn Planner.open_fewest(edit self, max_steps: Int) {
  groups = @compartments.map(compartment => compartment.items.map(item => item.weight))
  var search = reach.Search.new(max_steps), most = 0
  for size in 1..(@best?.opened.size else groups.size + 1) {
    most += @compartments[size - 1].total
    if most < @demand.pure_mg - @demand.tolerance_mg { continue }
    found = search.find(groups, size, @demand) catch reach.GaveUp(_) { return }
    if found is some(positions) and @adopt(positions) { return @come_closer(groups) }
  }
}

// Looks for other compartments, as few as the best selection's, that have a smaller difference.
fn Planner.come_closer(edit self, groups: [List<Int>]) {
  var search = reach.Search.new(reach_steps)
  while @best is some(best) and best.difference > 0 {
    closer = Demand { ..@demand, tolerance_mg: best.difference - 1 }
    found = search.find(groups, best.opened.size, closer) catch reach.GaveUp(_) { return }
    if not @adopt(found else return) { return }
  }
}

// Keeps these bars, or better ones from their compartments. Returns false if they're too many.
fn Planner.adopt(edit self, positions: [reach.Position]) -> Bool {
  if positions.size > @max_bars { return false }
  @offer(positions.map(position => @compartments[position.group].items[position.at]))
  _ = @search(Set.of(positions.map(position => position.group)).keys(), refining_steps)
  true
}
