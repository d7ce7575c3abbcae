// Decides between drills that would touch the same task. When a component's agents poll, it bids
// the score of its best drill. The first to ask doesn't win, since a bid has to stand for long
// enough that the others can bid too.
import ./health

// Two rounds of polls.
const bidding_time = 10s

// Planning takes a while on a large portal, so a component's agents share one bid for each round.
const renew_after = 4s

// The score is 0 if no drill can start. Otherwise one could have at each poll from `ready_since`.
pub data Bid { score: Int, ready_since: Moment, made_at: Moment }

pub fn Bid.is_new(self, now: Moment) -> Bool { @made_at.is_within_last(renew_after, now) }

// A bid lapses if the component's agents stop asking, so that nothing waits for them.
fn Bid.stands(self, now: Moment) -> Bool { @score > 0 and health.is_fresh(@made_at, now) }

pub fn renew(earlier: Bid?, score: Int, now: Moment) -> Bid {
  ready_since = if earlier is some(last) and last.stands(now) { last.ready_since } else { now }
  Bid { score, ready_since, made_at: now }
}

// `rivals` are the bids of the components that share a task with this one. In a tie, both win, and
// the one that's asking starts first.
pub fn Bid.wins(self, rivals: [Bid], now: Moment) -> Bool {
  @stands(now)
    and now >= @ready_since + bidding_time
    and not rivals.any(rival => rival.stands(now) and rival.score > @score)
}
