// The arithmetic of fair shares, on plain values.
import ./state { Shares }

// An entitlement is a number of these parts of the machine.
pub const whole_machine = 1_000_000

pub type Entitlement = Int where 0 <= it <= whole_machine

// Divides the machine among institutions, or an institution's part among its teams. Each part is
// rounded down.
pub fn divide(whole: Entitlement, shares: [Shares]) -> List<Entitlement> {
  claim result.size == shares.size
  claim every at, part in result { part == whole * shares[at] / shares.sum() }

  // However many teams there are, together they never get more than their institution has.
  claim result.sum() <= whole

  total: Int = shares.sum()
  var parts = List<Entitlement>()
  for at, share in shares {
    // The parts so far are never more than their exact fraction of the whole.
    invariant parts.sum() * total <= whole * shares[..at].sum()

    parts.push(Entitlement(whole * share / total))
  }

  parts
}

// A group's weighed use, and its shares. Standings are only compared among peers, which are either
// institutions or the teams of one institution.
pub data Standing { use: Size, shares: Shares }

// Whether this group has had less use for each of its shares.
pub fn Standing.ranks_before(self, other: Standing) -> Bool {
  i128(@use) * other.shares < i128(other.use) * @shares
}
