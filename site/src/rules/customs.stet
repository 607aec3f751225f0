// The customs that a district can keep: how much its people stake, and whether they share a pot.
must only panic explicitly

import json { Json }
import ./purses { Percent }
import ./shells { Shells }

pub table Kind | label: Str {
  proportional | "Proportional stakes"
  fixed        | "Fixed stakes"
  all_in       | "All in"
  pot          | "Shared pot"
  jubilee      | "Jubilee"
}

// Each kind has one number to adjust, apart from `all_in`, which ignores it. The functions below
// say what the number means.
pub data Custom { kind: Kind, amount: Percent }

pub Custom is Json

// Districts that share a pot all stake this percentage, so that only their pots differ.
pub const usual_percent = 20

// A jubilee's `amount` counts this many rounds at a time.
pub const rounds_in_season = 20

pub table usual_amount(kind: Kind) -> Percent {
  :proportional => usual_percent
  :fixed        => 5
  :all_in       => 100
  :pot          => 3
  :jubilee      => 30
}

pub fn Custom.of(kind: Kind) -> Custom { Custom { kind, amount: usual_amount(kind) } }

// The stake that each custom names, as README.md gives it. It shares nothing with the code below.
pub spec fn Custom.named_stake(self, poorer: Shells) -> Int {
  match @kind {
    :fixed => min(@amount, poorer)
    :proportional => (Int(poorer) * @amount).ceil_div(100)
    :all_in => poorer
    :pot | :jubilee => (Int(poorer) * 20).ceil_div(100)
  }
}

// What this custom would stake, when the poorer partner has this many shells.
pub fn Custom.stake(self, poorer: Shells) -> Shells {
  claim result == @named_stake(poorer)
  claim result <= poorer
  claim (result == 0) == (poorer == 0)

  match @kind {
    :fixed => min(Shells(@amount), poorer)
    :proportional => percent_of(poorer, @amount)
    :all_in => poorer
    :pot | :jubilee => percent_of(poorer, usual_percent)
  }
}

// It's rounded up, so that someone with a single shell can still bet it.
fn percent_of(shells: Shells, percent: Percent) -> Shells {
  claim (result - 1) * 100 < shells * percent <= result * 100

  Shells((Int(shells) * percent + 99) / 100)
}

// The part of their shells that everyone pays into the pot after this round, if there's a pot.
pub fn Custom.dues_after(self, round: Size) -> Percent? {
  claim if @kind == :pot { result == @amount }
  claim if @kind == :jubilee {
    result == (if round % (@amount * 20) == 0 { some(100) } else { none })
  }

  claim if @kind is not :pot | :jubilee { result is none }

  match @kind {
    :pot => @amount
    :jubilee if round % (@amount * rounds_in_season) == 0 => 100
    else => none
  }
}

// Partners from different districts stake the smaller of the two amounts that their customs name.
pub fn agreed_stake(a: Custom, a_shells: Shells, b: Custom, b_shells: Shells) -> Shells {
  claim result
    == min(a.named_stake(min(a_shells, b_shells)), b.named_stake(min(a_shells, b_shells)))
  claim result <= a_shells and result <= b_shells
  claim (result == 0) == (a_shells == 0 or b_shells == 0)

  poorer = min(a_shells, b_shells)
  min(a.stake(poorer), b.stake(poorer))
}

pub proof fn stake_favors_neither_side(a: Custom, a_shells: Shells, b: Custom, b_shells: Shells) {
  claim agreed_stake(a, a_shells, b, b_shells) == agreed_stake(b, b_shells, a, a_shells)
}
