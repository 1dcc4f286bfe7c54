// Checks a benchmark's answers at run time, without using the package's own checks.

import fewbits { Table }

// Whether an unpacked table keeps all three of the spec's promises.
pub fn keeps_promises(chances: [F64], unpacked: Table) -> Bool {
  shares = unpacked.shares
  for i, chance in chances {
    if (chance > 0.0) != (shares[i] > 0) { return false }
    for j, other in chances {
      if (chance > other) & (shares[i] < shares[j]) { return false }
    }
  }

  shares.sum() == unpacked.total
}
