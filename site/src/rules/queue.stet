// The order in which a morning's vases arrive. A lineage is known by the antique that it starts
// from, so a queue has an antique for each customer.
import random { Rng }
import ./antiques { Antique }

// A copy comes back this many customers later, at the soonest.
pub const soonest_return = 3

// Each round brings every family once, along with one vase that never comes back.
pub table Length | label: Str        | families: Size | rounds: Size {
  short          | "A short morning" | 3              | 3
  full           | "A full morning"  | 5              | 4
}

pub fn Length.customers(self) -> Int { (@families + 1) * @rounds }

pub type Queue = List<Antique> where is_well_spaced(it)

pub fn is_well_spaced(lineages: [Antique]) -> Bool {
  every later in 0..lineages.size {
    every earlier in 0..later {
      lineages[earlier] != lineages[later] or later - earlier >= soonest_return
    }
  }
}

// Noon compares the families with each other, so at least two lineages have to come back.
pub fn has_families_to_compare(lineages: [Antique]) -> Bool {
  Antique.all.count(antique => visits(lineages, antique) >= 2) >= 2
}

pub fn visits(lineages: [Antique], antique: Antique) -> Int {
  lineages.count(lineage => lineage == antique)
}

pub proof fn order_keeps_families(one: [Antique], other: [Antique]) {
  require is_permutation(one, other)

  claim has_families_to_compare(one) == has_families_to_compare(other)

  prove every antique: Antique { visits(one, antique) == visits(other, antique) }
}

// About one shuffle in nine is well spaced, so this takes only a few tries.
pub fn deal(length: Length, seed: Int) -> Queue {
  var rng = random.new(seed)
  loop {
    lineages = shuffled_rounds(length, edit rng)
    if is_well_spaced(lineages) { return lineages }
  }
}

fn shuffled_rounds(length: Length, edit rng: Rng) -> List<Antique> {
  chosen = rng.sample(Antique.all, length.families + length.rounds)
  var lineages = List<Antique>()
  for stray in chosen[length.families..] {
    var round: List<Antique> = [stray]
    round.extend(chosen[..length.families])
    rng.shuffle(edit round)
    lineages.append(round)
  }

  lineages
}

// The order has the same vases, well spaced, and first differs at this turn.
pub spec fn puts_off(order: [Antique], lineages: [Antique], turn: Int) -> Bool {
  order.size == lineages.size
    and is_permutation(order, lineages)
    and is_well_spaced(order)
    and order.starts_with(lineages[..turn])
    and order[turn] != lineages[turn]
}

// Puts off the visit at `turn`, or returns none if there's no way to. Two others come first, as
// between any of a lineage's visits, unless there's only room for one.
pub fn postponed(lineages: Queue, turn: Size) -> Queue? {
  require turn < lineages.size

  claim match result {
    some(order) => puts_off(order, lineages, turn)
    none => every order: List<Antique> { not puts_off(order, lineages, turn) }
  }

  served = lineages[..turn]
  waiting = lineages[turn..]
  if completed(served, waiting, lineages[turn], turn + 2) is some(order) { return order }
  completed(served, waiting, lineages[turn], turn + 1)
}

spec fn completes(
  order: [Antique],
  placed: [Antique],
  waiting: [Antique],
  away: Antique,
  until: Int,
) -> Bool {
  order.size == placed.size + waiting.size
    and is_permutation(order, placed + waiting)
    and is_well_spaced(order)
    and order.starts_with(placed)
    and every turn in placed.size..min(until, order.size) { order[turn] != away }
}

// Adds those who are waiting, as near to their own order as the spacing allows, and with `away` at
// no turn before `until`. It tries every order before it gives up.
fn completed(placed: [Antique], waiting: [Antique], away: Antique, until: Int) -> Queue? {
  require is_well_spaced(placed)

  claim match result {
    some(order) => completes(order, placed, waiting, away, until)
    none => every order: List<Antique> { not completes(order, placed, waiting, away, until) }
  }

  if waiting.is_empty() { return placed.list() }

  recent = placed[max(placed.size - soonest_return + 1, 0)..]
  for i, next in waiting {
    invariant every order: List<Antique> {
      if completes(order, placed, waiting, away, until) { not waiting[..i].has(order[placed.size]) }
    }

    was_tried = waiting[..i].has(next)
    if was_tried or recent.has(next) or (next == away and placed.size < until) { continue }

    others = waiting[..i] + waiting[i + 1..]
    if completed(placed + [next], others, away, until) is some(order) { return order }
  }

  none
}
