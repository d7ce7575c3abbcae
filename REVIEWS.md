# Reviews

## 2027-01-08, at 520c950

I ran the built service on the real clock. I tried the margin ticket's eight cases, reports on either
side of a drill's end, agents' clocks up to 9.5 seconds off, strangers and other agencies, repeats, odd
dates, zones and text, 24 polls at once for one task, a disk that refuses writes, and kills. I also ran
999 drills at once and froze them, and had 200 agents each count 1,000 tasks. Nothing panicked.

### Bugs, worst first

Each starts as the ticket's cases do. `db` has 2 servers and 1 spare, `renew` is on it with a tolerance
of 2, and `slow` is approved for 60 seconds. Both servers report healthy and poll every 5 seconds, and
the one that isn't drilled counts attempts. 97/3 means 97 successes and 3 failures. Every report before
the drill has that, so 5% of attempts may fail.

**1. Successes from after a drill prove a task that went over its tolerance.**
- Input: the drill's 12 reports are measured at 4.8, 9.8, … 59.8 seconds. Eleven have 95/5. The twelfth
  has 93/7, and arrives at 60.1 seconds. The next, 5 seconds later, has 97/3.
- Right answer: `inconclusive`, and `renew` stays `untested`. The reports measured in the drill have 62
  failures in 1,200 attempts, and 60 are allowed. See NOTES.md's rule 17, and "A report that comes just
  after a drill can fail it, but its attempts don't help it pass".
- The program: `held_up`, and `renew` is **`proven`**. If the same twelfth report arrives at 59.9
  seconds, the answer is right.
- It's also `proven` with 84/16 in the twelfth and 300/0 after it. And it happens with no delay at all,
  if the counting agent's clock is 1 second slow.

**2. A drill's last report doesn't count toward the whole drill's margin, so a weakness is missed.**
- Input: the same times, and all 12 reports have 93/7.
- Right answer: `task_suffered`, `renew` is `weak`, and the approval goes. The whole drill has 84
  failures, with 60 expected and a margin of 23.24.
- The program: `completed` and `inconclusive`, with 1,023/77 in `during`. `renew` is `untested`, and
  **the approval stands**. If the twelfth report arrives at 59.9 seconds, the answer is right.
- No delay is needed here either: plain rounds of 5 seconds with 93/7 end the same way. So does the
  ticket's case 4 (92/8) if `slow` is approved for 30 seconds.

**3. An edit can undo a stop's withdrawal of the approval.**
- Input: `renew` belongs to a second agency. In the drill, the disk refuses writes (I set the running
  service's file size limit to 0). That agency stops the drill, and gets 202. The disk recovers. Two
  seconds later, before any agent has called, it saves `renew` with protected dates in April.
- Right answer: the ending is `stopped`, and the approval goes, as happens without the edit. README.md
  says that after a stop "only the owner can let it run again".
- The program: the ending is `portal_changed`, and **the approval stands**. The obstacle is just
  `tried_recently`, which lasts an hour. Saving `db` with a new `release` does the same.
- With no edit, and no agent's call for 15 seconds, the stop is recorded as `reports_missing`.

**4. "No fall in the last 30 seconds" may look back only 20.**
- Input: the ticket's case 8, with the 70/30 report sent when the clock's seconds end in 9.4.
- Right answer: the obstacle is `no_baseline` for 30 seconds, as README.md's "Starting" says.
- The program: there's no obstacle after 21 seconds.
- A drill can also start during a fall. With a tolerance of 0, send 24 reports of 100/0, then 98/2 when
  the seconds end in 7, then four of 100/0, and 98/2 again. Approve `slow` after the second of those four.
  The last 30 seconds have 4 failures, with 0.8 expected and a margin of 2, but the next poll gets a
  drill. With every report 4 seconds later, the obstacle is `no_baseline`.

### For the owner to decide

README.md, NOTES.md or the claims allow each of these, but each could hurt a user. I saw them all,
those marked † on a simulated clock.

- **A drill can start just after a server has said that it's unhealthy.** Its report, with 0/100, was
  10.5 seconds old and got `stale_report`. The next poll started a drill. The same report would have
  ended a drill that was running.
- **A collapse in a stale report is lost.** With a clock 6 seconds slow, a report of 0/100 that got
  through after 4.5 seconds was stale. README.md forbids carrying a retry's counts forward, and the
  task was `proven`.
- **A malformed report's word that it's unhealthy is ignored.** One with a count of 1,000,001 got 400,
  and the drill went on to prove the task. An agent at case 7's volume goes over that limit just by
  adding a stale report's counts to the next, as README.md tells it to.
- **A short baseline still gives false weaknesses.** With 15 seconds of baseline, as after a restart,
  and 6% of 50 attempts failing at random, at least 15 of 200 harmless five-minute drills ended as
  `task_suffered`.
- **A task stays `proven` after a later drill in which it was always over its tolerance,** at 94/6.
  That drill ran again an hour later, for another task that it left untested. †
- **A task is `proven` though the drilled server dropped the fault** for the last 5 seconds, if its
  report of that arrives after the end.
- **A restart during a disk failure loses a freeze or a weakness.** `GET /freeze` said frozen after the
  507, and after a restart a drill began. A drill whose task had 0/100 became `interrupted`, not `weak`.
- **Protected dates that the disk refuses don't stop the drill.** It went on getting leases.
- **A fault can last 10 seconds into a freeze or new protected dates,** since its lease is already out.
  Failures that are reported just after a person's stop don't mark the task `weak`.
- **A component with no agents holds nothing back.** A task that also depended on one was drilled and
  proven, with no word of that component's health.
- **An agency can erase its own weakness,** by taking the component off the task and putting it back.
- **One agency can block another.** Its task on the other's component, protected until 9999, ended that
  drill, and no operator could remove the task. It can also fill the portal's quota of components.
- **Enrolling an agent that's slow to start** ends a drill as `reports_missing`, and costs its approval.
- **Some things can't be put right.** No route removes an operator. And after the clock jumped 3 days
  ahead in a drill and was set right, the drill was still `tried_recently` 2 hours later. †
