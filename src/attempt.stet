// Judges whether a pane has shown a sequence of colors in order.
//
// A color may last any number of beats, and colors that aren't in the sequence may come between.
// One of the sequence's own colors that comes out of turn starts it over. Without that rule, a
// window that goes round and round would show the colors in every order.
import ./color { Color }

// No color comes twice, so each has just one turn.
pub type Sequence = List<Color>
  where it.size >= 2 and every i in 0..it.size {
    every j in 0..i { it[j] != it[i] }
  }

pub type Attempt {
  pub readonly wanted: Sequence,
  pub readonly matched: Size = 0,                              // how many have appeared so far
  pub readonly seen: ProofOnly<List<Color>> = proof_only([]),  // the color at each beat
}
  claim @matched <= @wanted.size
  claim ends_in_order(@seen, @wanted, @matched)
  claim appear_in_order(@wanted, @matched, @seen)
  // Colors that have appeared in their turn are never overlooked.
  claim every count in 1..=@wanted.size {
    if ends_in_order(@seen, @wanted, count) { @matched == count }
  }

// Whether the last of the wanted colors to have been seen are the first `count`, each in its turn.
pub spec fn ends_in_order(seen: [Color], wanted: [Color], count: Int) -> Bool {
  if count == 0 { return true }
  if count < 0 or count > wanted.size { return false }
  last = seen.last() else return false
  earlier = seen[..seen.size - 1]
  if not wanted.has(last) { return ends_in_order(earlier, wanted, count) }

  last == wanted[count - 1]
    and (ends_in_order(earlier, wanted, count) or ends_in_order(earlier, wanted, count - 1))
}

// Whether each of the first `count` wanted colors was seen, at a later beat than the one before it.
// This is what a player takes "in order" to mean, whatever the rule for starting over may be.
pub spec fn appear_in_order(wanted: [Color], count: Int, seen: [Color]) -> Bool {
  if count == 0 { return true }
  if count < 0 or count > wanted.size { return false }
  last = seen.last() else return false
  earlier = seen[..seen.size - 1]
  appear_in_order(wanted, count, earlier)
    or (last == wanted[count - 1] and appear_in_order(wanted, count - 1, earlier))
}

pub fn Attempt.new(take wanted: Sequence) -> Attempt {
  claim result.wanted == wanted and result.matched == 0 and result.seen.is_empty()

  Attempt { wanted }
}

pub fn Attempt.is_met(self) -> Bool {
  claim result == (@matched == @wanted.size)
  claim result == ends_in_order(@seen, @wanted, @wanted.size)
  claim if result { appear_in_order(@wanted, @wanted.size, @seen) }

  @matched == @wanted.size
}

// Takes note of the pane's color at the next beat.
pub fn Attempt.see(edit self, color: Color) {
  claim @seen == old @seen + [color] and @wanted == old @wanted

  // The color whose turn it is always counts, and one that isn't wanted does no harm.
  claim if @wanted.get(old @matched) == color { @matched == old @matched + 1 }
  claim if not @wanted.has(color) { @matched == old @matched }

  @seen = proof_only(@seen + [color])
  turn = @wanted.find(color) else return

  // The latest color may stay, and the first may begin the sequence again at any time.
  @matched = if turn == @matched or turn == @matched - 1 or turn == 0 { turn + 1 } else { 0 }
}
