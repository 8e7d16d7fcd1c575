// Finds the likeliest way round the course for one boat, from the sightings that could be hers.
//
// Scores and costs are natural logarithms of odds, so they add up, and a track that scores 3 more
// than another is about twenty times as likely.
import ./clock { Time }
import ./logs { SightingId }
import ./regatta { MarkId }
import ./sails { Reading }

// Two sightings of a boat at one mark within this many seconds are of the same rounding.
pub const double_seconds = 30

// A rounding that was seen. `stage` is a position in the course.
pub data Step { stage: Size, sighting: SightingId, time: Time }
pub data Track { steps: List<Step> = [], score: F64 = 0.0 }

// `evidence` is what a track gains by using the sighting.
pub data Candidate {
  sighting: SightingId,
  time: Time,
  mark: MarkId,
  reading: Reading,
  evidence: F64,
}

// What's expected of one boat after one start. The lists have an item for each stage.
pub data Plan {
  gun: Time,
  marks: List<MarkId>,
  is_watched: List<Bool>,  // It costs nothing to go unseen at a mark that nobody is watching.
  // The seconds that she should take to reach each stage, once that's known
  legs: List<F64>? = none,
  has_retired: Bool = false,
  restart: Time? = none,  // If the start was abandoned, the time of the next one
}

// A ruling that only says who it was mustn't pull her round the course, or into a start, any harder
// than her whole number would.
pub table evidence(reading: Reading) -> F64 {
  :vouched         => 100.0
  :ruled or :exact => 12.0
  :partial         => 9.0
  :unread          => 6.0
  :slip            => 6.0
}

// About one rounding in ten is missed. But a number that's hard to read is missed again and again,
// so the cost of a gap stops growing.
const miss_cost = 2.3
const max_gap_cost = 6.0

// Most boats finish, unless they're known to have retired, and nearly all come back for a restart.
const finish_bonus = 2.3
const retired_finish_cost = 5.0
pub const sailing_on_cost = 5.0

// No gust gets a boat anywhere in less than this share of her expected time.
const quickest_share = 0.4

// How many partial tracks are kept. Each has had the same sightings to choose from, so their scores
// can be compared.
const beam_width = 16

// Returns the time taken as a share of the time expected. The extra seconds allow for the delay in
// typing, which would otherwise swamp a short leg.
pub fn share_of_expected(taken: Int, expected: F64) -> F64 {
  (F64(taken) + 20.0) / (expected + 20.0)
}

// This is Student's t. Its slow side has the heavier tail, since boats capsize.
fn timing_cost(share: F64) -> F64 {
  deviations = share.ln() / 0.09
  freedom = if share > 1.0 { 2.0 } else { 8.0 }
  (freedom + 1.0) / 2.0 * (1.0 + deviations * deviations / freedom).ln()
}

// Whether a sighting at the second mark and time can be of a later rounding than one at the first.
pub fn can_follow(mark: MarkId, time: Time, next_mark: MarkId, next_time: Time) -> Bool {
  next_time - time > if next_mark == mark { double_seconds } else { 0 }
}

// The end of a partial track. The first node is the start, and has no step.
data Node { step: Step?, score: F64, previous: Size }

// The candidates have to be in order of time.
pub fn best(plan: Plan, candidates: [Candidate]) -> Track {
  var nodes: List<Node> = [Node { step: none, score: 0.0, previous: 0 }], beam: List<Size> = [0]
  for candidate in candidates {
    first_new = nodes.size
    for from in beam { extend(plan, edit nodes, first_new, from, candidate) }
    for id in first_new..nodes.size {
      if nodes[id].step?.stage != plan.marks.size - 1 { beam.push(id) }
    }

    beam.sort_by(id => -nodes[id].score)
    beam.truncate(beam_width)

    // However often her latest rounding is typed, a surer sighting of it may be still to come.
    beam.push_unique(nodes[beam[0]].previous)
  }

  var at = nodes.find_max_by(node => node.score) else panic("the start is always a node")
  var track = Track { score: nodes[at].score }
  while nodes[at].step is some(step) {
    track.steps.push(step)
    at = nodes[at].previous
  }

  track.steps.reverse()
  track
}

// Tries the candidate at each stage that could follow the node `from`. The nodes from `first_new`
// on are the candidate's own, and only the best one for each stage is kept.
fn extend(plan: Plan, edit nodes: List<Node>, first_new: Size, from: Size, candidate: Candidate) {
  last = nodes[from].step
  since = last?.time else plan.gun
  taken = candidate.time - since
  if taken <= 0 { return }
  if last is some(step)
      and not can_follow(plan.marks[step.stage], since, candidate.mark, candidate.time) {
    return
  }

  var base = nodes[from].score + candidate.evidence, expected = 0.0, gap_cost = 0.0
  if plan.restart is some(restart) and since <= restart < candidate.time {
    // To vouch for her first sighting after the restart is to say that she didn't sail on.
    if candidate.reading == :vouched { return }
    base -= sailing_on_cost
  }

  // Of the stages at this mark, only three are worth trying: the next one, and those that she was
  // due at just before and just after the sighting.
  var tries = List<Node>()
  first_stage = if last is some(step) { step.stage + 1 } else { 0 }
  for stage in first_stage..plan.marks.size {
    var share = 1.0
    if plan.legs is some(legs) {
      expected += legs[stage]
      share = share_of_expected(taken, expected)
    }

    if share < quickest_share and candidate.reading != :vouched { break }
    if plan.marks[stage] == candidate.mark {
      var score = base - gap_cost - timing_cost(share)
      if stage == plan.marks.size - 1 {
        score += if plan.has_retired { -retired_finish_cost } else { finish_bonus }
      }

      step = Step { stage, sighting: candidate.sighting, time: candidate.time }
      if share > 1.0 { tries.truncate(1) }
      tries.push(Node { step, score, previous: from })

      // Without a pace, nothing can show that a whole lap went unseen.
      if plan.legs is none or (share <= 1.0 and tries.size > 1) { break }
    }

    if plan.is_watched[stage] { gap_cost = min(gap_cost + miss_cost, max_gap_cost) }
  }

  for node in tries { keep_better(edit nodes, first_new, node) }
}

fn keep_better(edit nodes: List<Node>, first_new: Size, node: Node) {
  offset =
    nodes[first_new..].find_where(other => other.step == node.step) else return nodes.push(node)
  if node.score > nodes[first_new + offset].score { nodes[first_new + offset] = node }
}
