// The lot for shells that don't divide evenly, whether a pot's members receive them or a gift's
// givers pay them. They fall one each to members who are evenly spaced, and a draw decides which.
must only panic explicitly

// Whether this draw gives an odd shell to the member who has `rank` others before them.
pub spec fn wins_lot(draw: Int, rank: Int, left_over: Int, members: Int) -> Bool {
  require members > 0

  (draw + rank * left_over) % members + left_over >= members
}

// A lot that's going round its members in order. Each adds `left_over` to `carry`, and gets an odd
// shell whenever that reaches `members`.
pub type Lot {
  pub readonly draw: u32,
  pub readonly left_over: Size,
  pub readonly members: Size,
  carry: Size,
  pub readonly served: ProofOnly<Int> = proof_only(0),
  pub readonly dealt: ProofOnly<Int> = proof_only(0),
}
  claim 0 <= @dealt <= @left_over <= @members and 0 <= @served <= @members and @carry < @members
  claim @carry == (@draw + @served * @left_over) % @members
  claim @dealt * @members + @carry == @served * @left_over + @draw % @members
  // By the time that everyone has been served, every odd shell has been dealt.
  claim if @served == @members { @dealt == @left_over }

pub fn Lot.new(draw: u32, left_over: Size, members: Size) -> Lot {
  proved require left_over <= members and members > 0

  Lot { draw, left_over, members, carry: Int(draw) % members }
}

// The next member's odd shell, which is 1 or 0.
pub fn Lot.deal(edit self) -> Int {
  proved require @served < @members
  claim result == Int(wins_lot(@draw, old @served, @left_over, @members))
  claim @served == old @served + 1 and @dealt == old @dealt + result

  carried = @carry + @left_over
  odd_shell = if carried >= @members { 1 } else { 0 }
  @carry = carried - odd_shell * @members
  (@served, @dealt) = (proof_only(@served + 1), proof_only(@dealt + odd_shell))
  odd_shell
}

// The lot favors no member. Of as many draws as there are members, each member wins an odd shell
// in just as many as there are odd shells.
pub proof fn lot_is_fair(rank: Size, left_over: Size, members: Size) {
  require left_over <= members and members > 0
  claim range_list(0, members).count(draw => wins_lot(draw, rank, left_over, members)) == left_over

  lots_won(members, rank, left_over, members)
}

// A member's winning draws are one run of `left_over`, which may wrap around.
proof fn lots_won(draws: Int, rank: Size, left_over: Size, members: Size) {
  require left_over <= members and members > 0 and 0 <= draws <= members

  spec offset = rank * left_over % members
  spec first = members - left_over
  claim range_list(0, draws).count(draw => wins_lot(draw, rank, left_over, members))
    == max(min(draws + offset, members) - max(offset, first), 0)
      + max(draws + offset - members - first, 0)

  decreases draws

  if draws > 0 { lots_won(draws - 1, rank, left_over, members) }
}
