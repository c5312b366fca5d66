// Deals the real signatures out again at random, as if support were as usual everywhere.

import random
import ./binomial { binomial }
import ./region { Count, Region }

// Returns each district's signatures in one of a seed's reallocations. Each signature goes to a
// district with a chance in proportion to its usual signatures.
pub fn reallocate(region: Region, seed: u64, number: Int) -> List<Count> {
  claim result.size == region.size() and result.sum() == region.total_signatures
  claim every district, share in result { share == 0 or region.populations[district] > 0 }

  var rng = random.stream(seed, number), dealt = List<Count>()
  var signatures_left = region.total_signatures, usual_left = region.total_usual

  for at, usual in region.usual {
    // So the last district with people has all the usual that's left, and gets the remaining
    // signatures.
    invariant usual_left == region.usual[at..].sum()
    invariant dealt.sum() + signatures_left == region.total_signatures

    // No signature is left over with nowhere to go.
    invariant signatures_left == 0 or usual_left > 0

    share = binomial(edit rng, signatures_left, usual, usual_left)
    dealt.push(share)
    signatures_left -= share
    usual_left -= usual
  }

  dealt
}

// What `reallocate` returns, for claims to use. A proof can't know that the random draws ever end,
// so it goes through an optional, which counts as none if they don't.
pub spec fn reallocation(region: Region, seed: u64, number: Int) -> [Int] {
  opaque

  reallocate_if_it_ends(region, seed, Int.of(number) else 0) else []
}

fn reallocate_if_it_ends(region: Region, seed: u64, number: Int) -> List<Count>? {
  reallocate(region, seed, number)
}

// It shares out exactly the real number of signatures, among the districts that have people.
pub spec fn keeps_the_total(region: Region, dealt: [Int]) -> Bool {
  dealt.size == region.size()
    and dealt.sum() == region.signatures.sum()
    and every district, share in dealt {
      share == 0 or (share > 0 and region.populations[district] > 0)
    }
}
