// A morning at the stall: whose turn it is, what they show, and the copies made so far.
import json { Json }
import ./antiques { Antique }
import ./queue { Length, Queue, has_families_to_compare, postponed, puts_off, visits }
import ./vase { Vase }

// A customer who was sent away at one turn, to be served at a later one.
pub data Miss { left_at: Size, back_at: Size } where left_at < back_at

pub Miss is Json

// Turn 0 is the first customer's. A returning vase isn't stored again, but is looked up among the
// copies, so there's no second version that could differ.
pub type Morning {
  pub readonly seed: u32,
  pub readonly lineages: Queue,
  pub readonly copies: List<Vase>,
  pub readonly miss: Miss? = none,
}
  claim @copies.size <= @lineages.size
  // The same lineage never appears twice in a row, nor with only one customer between.
  claim every turn in 1..@lineages.size { @lineages[turn] != @lineages[turn - 1] }
  claim every turn in 2..@lineages.size { @lineages[turn] != @lineages[turn - 2] }
  claim has_families_to_compare(@lineages)
  // Whoever was sent away is back before noon, and nobody brings their lineage meanwhile.
  claim if @miss is some(miss) {
    miss.left_at <= @copies.size
      and miss.back_at < @lineages.size
      and not @lineages[miss.left_at..miss.back_at].has(@lineages[miss.back_at])
  }
  // Nothing changes a turn that has been played, and no vase joins or leaves the queue.
  claim every method {
    @copies.starts_with(old @copies)
      and @lineages.starts_with(old @lineages[..@copies.size])
      and is_permutation(@lineages, old @lineages)
  }
  // However it's played, it stays the same morning.
  claim every method { @is_same_morning(old self) }
  // Only sending a customer away changes the queue's order, and that happens at most once.
  claim every method {
    (@lineages == old @lineages and @miss == old @miss) or (old @miss is none and @miss is not none)
  }

pub Morning is Json

pub fn Morning.new(seed: u32, take lineages: Queue) -> Morning {
  require has_families_to_compare(lineages)

  Morning { seed, lineages, copies: [] }
}

pub fn Morning.deal(length: Length, seed: u32) -> Morning {
  Morning(seed, queue.deal(length, seed))
}

pub fn Morning.customers(self) -> Size { @lineages.size }
pub fn Morning.turn(self) -> Size { @copies.size }
pub fn Morning.is_over(self) -> Bool { @turn() == @customers() }

// A morning is known by how it was dealt. One that goes back to an earlier save and is played
// another way is still the same morning.
pub fn Morning.is_same_morning(self, other: Morning) -> Bool {
  @seed == other.seed and @customers() == other.customers()
}

// How many visits have ended, whether in a copy or in a customer being sent away.
pub fn Morning.visit(self) -> Int { @turn() + Int(@miss is not none) }

// The stall opens at eight, and its customers are evenly spread until noon.
pub fn Morning.time_at(self, turn: Size) -> Text {
  require turn < @lineages.size

  minutes = 4 * 60 * turn / @customers()
  "{8 + minutes / 60}:{(minutes % 60).zero_pad(2)}"
}

// Who is served at a turn. The customers are numbered in the order that they first came.
pub fn Morning.arrival_at(self, turn: Size) -> Size {
  miss = @miss else return turn
  if turn == miss.back_at { return miss.left_at }
  if miss.left_at <= turn < miss.back_at { turn + 1 } else { turn }
}

// The vase that a customer shows.
pub fn Morning.shown_at(self, turn: Size) -> Vase {
  require turn <= @copies.size and turn < @lineages.size

  // A returning vase is exactly the latest copy in its lineage.
  claim every earlier in 0..turn {
    if @lineages[earlier] == @lineages[turn]
        and not @lineages[earlier + 1..turn].has(@lineages[turn]) {
      result == @copies[earlier]
    }
  }

  claim if not @lineages[..turn].has(@lineages[turn]) { result == @lineages[turn].vase() }

  lineage = @lineages[turn]
  match @lineages[..turn].find_last_where(other => other == lineage) {
    some(earlier) => @copies[earlier]
    none => lineage.vase()
  }
}

// Records the copy that was made for a turn. Returns false if that customer isn't at the stall.
pub fn Morning.hand_over(edit self, turn: Int, made: Vase) -> Bool {
  claim result == (turn == old @copies.size and turn < old @lineages.size)
  claim @copies == if result { old @copies + [made] } else { old @copies }
  claim @lineages == old @lineages and @seed == old @seed and @miss == old @miss

  if turn != @turn() or @is_over() { return false }
  @copies.push(made)
  true
}

// Asks the customer who's at the stall to come back later. Returns false if they can't.
pub fn Morning.send_away(edit self) -> Bool {
  spec now = old @copies.size

  // It's refused only if the chance has been used, or no order fits them in.
  claim result
    == (old @miss is none
      and now < @lineages.size
      and any order: List<Antique> { puts_off(order, old @lineages, now) })
  claim if not result { identical(self, old self) }
  claim @copies == old @copies and @seed == old @seed

  // Someone else steps up, with another lineage. The first is back later, with the same lineage.
  claim if result {
    @miss is some(miss)
      and miss.left_at == now
      and @arrival_at(now) != (old self).arrival_at(now)
      and @lineages[now] != (old @lineages)[now]
      and @arrival_at(miss.back_at) == (old self).arrival_at(now)
      and @lineages[miss.back_at] == (old @lineages)[now]
  }

  if @miss is not none or @is_over() { return false }

  turn = @turn()
  order = postponed(@lineages, turn) else return false
  wait = order[turn..].find(@lineages[turn]) else panic("a visit that's put off is still to come")
  proof queue.order_keeps_families(order, @lineages)
  @lineages = order
  @miss = Miss { left_at: turn, back_at: turn + wait }
  true
}

// Every turn goes to one of the morning's customers, and each of them has exactly one turn.
pub proof fn each_is_served_once(morning: Morning, arrival: Size) {
  require arrival < morning.customers()

  claim every turn in 0..morning.customers() { morning.arrival_at(turn) < morning.customers() }
  claim any turn in 0..morning.customers() {
    every other in 0..morning.customers() {
      (morning.arrival_at(other) == arrival) == (other == turn)
    }
  }
}

spec fn sent_away(before: Morning) -> Morning? {
  var after = before
  if after.send_away() { after } else { none }
}

// Whatever copies are made meanwhile, a customer comes back with the vase that was missed.
pub proof fn same_vase_comes_back(before: Morning, after: Morning, later: Morning) {
  require sent_away(before) == after
  require later.lineages == after.lineages and later.copies.starts_with(after.copies)
  require after.miss?.back_at == later.turn()

  claim later.shown_at(later.turn()) == before.shown_at(before.turn())
}

// One generation of a family.
pub data Link { key turn: Size, shown: Vase, made: Vase }

// Each generation was copied from the one before it.
spec fn is_unbroken(links: [Link]) -> Bool {
  every i in 1..links.size { links[i].shown == links[i - 1].made }
}

// A lineage that has come back at least once.
pub data Family { key antique: Antique, links: List<Link> } where links.size >= 2

pub fn Family.original(self) -> Vase { @links[0].shown }
pub fn Family.last_copy(self) -> Vase { @links[@links.size - 1].made }

// The original, and then each copy.
pub fn Family.vases(self) -> List<Vase> { [@original()] + @links.map(link => link.made) }

// How many of a lineage's customers have been served.
pub spec fn Morning.times_copied(self, antique: Antique) -> Int {
  visits(@lineages[..@copies.size], antique)
}

// A lineage's latest copy, or its antique if it has none.
pub spec fn Morning.latest_of(self, antique: Antique) -> Vase {
  match @lineages[..@copies.size].find_last(antique) {
    some(turn) => @copies[turn]
    none => antique.vase()
  }
}

// These are all of a lineage's generations, in order, each with the copy that was handed over.
// They begin with the antique, and the lineage hasn't been copied since the last of them.
spec fn Morning.is_whole_descent(self, antique: Antique, links: [Link]) -> Bool {
  links.size == @times_copied(antique)
    and every link in links {
      link.turn < @copies.size
        and @lineages[link.turn] == antique
        and link.made == @copies[link.turn]
    }
    and every i in 1..links.size { links[i - 1].turn < links[i].turn }
    and (if links.first() is some(first) { first.shown == antique.vase() })
    and (if links.last() is some(last) { not @lineages[last.turn + 1..@copies.size].has(antique) })
}

// The turns that have been played in a lineage.
fn Morning.links_of(self, antique: Antique) -> List<Link> {
  claim is_unbroken(result)
  claim @is_whole_descent(antique, result)

  var links = List<Link>()
  for turn, made in @copies {
    invariant if links.last() is some(last) {
      last.turn < turn
        and @lineages[last.turn] == antique
        and last.made == @copies[last.turn]
        and every between in last.turn + 1..turn { @lineages[between] != antique }
    }

    if @lineages[turn] == antique { links.push(Link { turn, shown: @shown_at(turn), made }) }
  }

  links
}

// The families, in the order that they first arrived.
pub fn Morning.families(self) -> List<Family> {
  claim every family in result { is_unbroken(family.links) }
  claim every family in result { @is_whole_descent(family.antique, family.links) }
  claim every family in result {
    family.original() == family.antique.vase() and family.last_copy() == @latest_of(family.antique)
  }

  // Each lineage that has come back is here once, and no other is.
  claim every antique: Antique {
    result.count(family => family.antique == antique) == Int(@times_copied(antique) >= 2)
  }

  var families = List<Family>()
  for antique in Set.of(@lineages) {
    links = @links_of(antique)
    if links.size >= 2 { families.push(Family { antique, links }) }
  }

  families
}

// The vases that were copied just once.
pub fn Morning.strays(self) -> List<(Antique, Link)> {
  claim every stray in result { @is_whole_descent(stray.0, [stray.1]) }
  claim every antique: Antique {
    result.count(stray => stray.0 == antique) == Int(@times_copied(antique) == 1)
  }

  var strays = List<(Antique, Link)>()
  for antique in Set.of(@lineages) {
    if @links_of(antique) is [link] { strays.push((antique, link)) }
  }

  strays
}
