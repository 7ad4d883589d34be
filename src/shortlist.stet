// Picks the few proposals that could be among those that a reader is shown.
import ./breakdowns { max_breakdowns, Proposal }

// Offer it proposals with the best first, until it's full. It takes one more chain of suffixes than
// can be shown, and one more proposal for each chain, so that a reader can be told that there are
// others. It counts chains, since all of one chain may yet yield to a closer proposal that has the
// same suffixes and keeps other marks.
pub type Shortlist { chains: List<Chain> = [] }

// The admitted proposals that have the same suffixes.
data Chain { proposals: List<read Proposal> }

pub fn Shortlist.new() -> Shortlist { Shortlist {} }

pub fn Shortlist.is_full(self) -> Bool { @chains.size > max_breakdowns }

// Returns false if its chain has enough, or has one that would be explained in the same words.
pub fn Shortlist.admit(edit self, parts: read Proposal) -> Bool {
  from parts

  edit chain = @chains.first_where(each => each.proposals[0].has_suffixes_of(parts)) else {
    @chains.push(Chain { proposals: [parts] })
    return true
  }

  if chain.proposals.size > max_breakdowns { return false }
  if chain.proposals.any(earlier => earlier.has_steps_of(parts)) { return false }
  chain.proposals.push(parts)
  true
}
