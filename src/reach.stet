// Finds weights that meet a demand from a given number of groups, or shows that there are none.
//
// It doesn't try one set of groups after another. It takes each group in turn, and works out every
// amount that one of the groups so far can meet, that two can, and so on. A sum meets all amounts
// within the tolerance of it, so nearby sums merge into one span. The work goes by the number of
// spans, and there are few of those unless the tolerance is tight.
import ./gold { Demand }

pub data Position { group: Int, at: Int }

pub data GaveUp {}

// This limits the memory that a search takes.
const max_spans = 1_000_000

// The amounts from `low` to `high`, both included. A list of spans is in order, with gaps between.
data Span { low: Int, high: Int }

fn has_amount(spans: [Span], amount: Int) -> Bool {
  spans.any(span => span.low <= amount <= span.high)
}

// Its steps are shared by all of its calls.
pub type Search { steps_left: Int, max_list_size: Int = max_spans }

pub fn Search.new(max_steps: Int) -> Search { Search { steps_left: max_steps } }

// Uses up to `count` of the groups, which have to be in descending order of their sums.
pub fn Search.find(edit self, groups: [List<Int>], count: Int, demand: Demand) -> List<Position>? {
  @max_list_size = max_spans / count
  var found = List<Position>(), wanted: Int = demand.pure_mg, end = groups.size
  for allowed in reverse 1..=count {
    if wanted <= demand.tolerance_mg { break }
    (group, others) = try @last_group(groups[..end], allowed, wanted, demand.tolerance_mg)
    for at in @pick(others, groups[group], wanted) {
      found.push(Position { group, at })
      wanted -= groups[group][at]
    }

    end = group
  }

  found
}

// The first group that can meet `wanted` with up to `count - 1` of those before it, and the amounts
// that those can meet.
fn Search.last_group(
  edit self,
  groups: [List<Int>],
  count: Int,
  wanted: Int,
  tolerance: Int,
) -> (Int, List<Span>)? {
  totals = groups.map(weights => weights.sum())

  // met[n] is what up to n of the groups so far can meet.
  var met: List<List<Span>> = List.filled(count, [Span { low: -tolerance, high: tolerance }])
  for group, weights in groups {
    var useful = Span { low: wanted, high: wanted }
    if has_amount(@add(met[count - 1], weights, useful), wanted) { return (group, met[count - 1]) }
    for n in reverse 1..count {
      // An amount is no use if the heaviest groups that are left can't bring it up to `wanted`.
      if totals.get(group + count - n) is some(total) { useful.low -= total }
      met[n] = @merge(met[n], @add(met[n - 1], weights, useful), 0, useful)
    }
  }

  none
}

// The positions of weights that take one of the amounts in `spans` to `wanted`, as some have to.
// Keeping the spans after each weight would take too much memory, so it works them out again.
fn Search.pick(edit self, spans: [Span], weights: [Int], wanted: Int) -> List<Int> {
  require not weights.is_empty()
  decreases weights.size

  if has_amount(spans, wanted) { return [] }
  if weights.size == 1 { return [0] }

  half = weights.size / 2
  (early, late) = (weights[..half], weights[half..])
  with_early = @add(copy spans, early, Span { low: wanted - late.sum(), high: wanted })
  picked = @pick(with_early, late, wanted).map(at => half + at)
  @pick(spans, early, wanted - picked.sum(at => weights[at])) + picked
}

// The `useful` amounts that can be met by adding any of the weights to those in `spans`.
fn Search.add(edit self, take spans: List<Span>, weights: [Int], useful: Span) -> List<Span> {
  var low = useful.low - weights.sum()
  for weight in weights {
    low += weight
    spans = @merge(spans, spans, weight, Span { ..useful, low })
  }

  spans
}

// Joins `kept` with `moved`, which is raised by `shift`. It drops the spans with nothing `useful`.
fn Search.merge(edit self, kept: [Span], moved: [Span], shift: Int, useful: Span) -> List<Span> {
  @steps_left -= kept.size + moved.size + 8
  if @steps_left < 0 or kept.size > @max_list_size { fail GaveUp {} }

  var merged = List<Span>(), i = 0, j = 0
  merged.reserve(kept.size + moved.size)
  while i < kept.size or j < moved.size {
    next = if j == moved.size or (i < kept.size and kept[i].low <= moved[j].low + shift) {
      i += 1
      kept[i - 1]
    } else {
      j += 1
      Span { low: moved[j - 1].low + shift, high: moved[j - 1].high + shift }
    }

    if next.low > useful.high { break }
    if next.high < useful.low { continue }
    if edit merged.last() is some(last) and next.low <= last.high + 1 {
      last.high = max(last.high, next.high)
    } else {
      merged.push(next)
    }
  }

  merged
}
