# Reviews

Bugs 1, 2 and 5 have been fixed, and so have the gaps of a server that's still under a fault and of
traffic that all but vanishes. The owner settled the rest as built, and README.md and NOTES.md state them.

## 2027-01-08, at 520c950

I ran the built service on the real clock. I tried the margin ticket's eight cases, reports on either
side of a drill's end, agents' clocks up to 9.5 seconds off, strangers and other agencies, repeats, odd
dates, zones and text, 24 polls at once for one task, a disk that refuses writes, and kills. I also ran
999 drills at once and froze them, and had 200 agents each count 1,000 tasks. Nothing panicked.

### Bugs, worst first

Each starts as the ticket's cases do. `db` has 2 servers and 1 spare, `renew` is on it with a tolerance
of 2, and `slow` is approved for 60 seconds. Both servers report healthy and poll every 5 seconds, and
the one that isn't drilled counts attempts. 97/3 means 97 successes and 3 failures. Every report before
the drill has that, so 5% of attempts may fail.

**1. Successes from after a drill prove a task that went over its tolerance.**
- Input: the drill's 12 reports are measured at 4.8, 9.8, … 59.8 seconds. Eleven have 95/5. The twelfth
  has 93/7, and arrives at 60.1 seconds. The next, 5 seconds later, has 97/3.
- Right answer: `inconclusive`, and `renew` stays `untested`. The reports measured in the drill have 62
  failures in 1,200 attempts, and 60 are allowed. See NOTES.md's rule 17, and "A report that comes just
  after a drill can fail it, but its attempts don't help it pass".
- The program: `held_up`, and `renew` is **`proven`**. If the same twelfth report arrives at 59.9
  seconds, the answer is right.
- It's also `proven` with 84/16 in the twelfth and 300/0 after it. And it happens with no delay at all,
  if the counting agent's clock is 1 second slow.

**2. A drill's last report doesn't count toward the whole drill's margin, so a weakness is missed.**
- Input: the same times, and all 12 reports have 93/7.
- Right answer: `task_suffered`, `renew` is `weak`, and the approval goes. The whole drill has 84
  failures, with 60 expected and a margin of 23.24.
- The program: `completed` and `inconclusive`, with 1,023/77 in `during`. `renew` is `untested`, and
  **the approval stands**. If the twelfth report arrives at 59.9 seconds, the answer is right.
- No delay is needed here either: plain rounds of 5 seconds with 93/7 end the same way. So does the
  ticket's case 4 (92/8) if `slow` is approved for 30 seconds.

**3. An edit can undo a stop's withdrawal of the approval.**
- Input: `renew` belongs to a second agency. In the drill, the disk refuses writes (I set the running
  service's file size limit to 0). That agency stops the drill, and gets 202. The disk recovers. Two
  seconds later, before any agent has called, it saves `renew` with protected dates in April.
- Right answer: the ending is `stopped`, and the approval goes, as happens without the edit. README.md
  says that after a stop "only the owner can let it run again".
- The program: the ending is `portal_changed`, and **the approval stands**. The obstacle is just
  `tried_recently`, which lasts an hour. Saving `db` with a new `release` does the same.
- With no edit, and no agent's call for 15 seconds, the stop is recorded as `reports_missing`.

**4. "No fall in the last 30 seconds" may look back only 20.**
- Input: the ticket's case 8, with the 70/30 report sent when the clock's seconds end in 9.4.
- Right answer: the obstacle is `no_baseline` for 30 seconds, as README.md's "Starting" says.
- The program: there's no obstacle after 21 seconds.
- A drill can also start during a fall. With a tolerance of 0, send 24 reports of 100/0, then 98/2 when
  the seconds end in 7, then four of 100/0, and 98/2 again. Approve `slow` after the second of those four.
  The last 30 seconds have 4 failures, with 0.8 expected and a margin of 2, but the next poll gets a
  drill. With every report 4 seconds later, the obstacle is `no_baseline`.

### For the owner to decide

README.md, NOTES.md or the claims allow each of these, but each could hurt a user. I saw them all,
those marked † on a simulated clock.

- **A drill can start just after a server has said that it's unhealthy.** Its report, with 0/100, was
  10.5 seconds old and got `stale_report`. The next poll started a drill. The same report would have
  ended a drill that was running.
- **A collapse in a stale report is lost.** With a clock 6 seconds slow, a report of 0/100 that got
  through after 4.5 seconds was stale. README.md forbids carrying a retry's counts forward, and the
  task was `proven`.
- **A malformed report's word that it's unhealthy is ignored.** One with a count of 1,000,001 got 400,
  and the drill went on to prove the task. An agent at case 7's volume goes over that limit just by
  adding a stale report's counts to the next, as README.md tells it to.
- **A short baseline still gives false weaknesses.** With 15 seconds of baseline, as after a restart,
  and 6% of 50 attempts failing at random, at least 15 of 200 harmless five-minute drills ended as
  `task_suffered`.
- **A task stays `proven` after a later drill in which it was always over its tolerance,** at 94/6.
  That drill ran again an hour later, for another task that it left untested. †
- **A task is `proven` though the drilled server dropped the fault** for the last 5 seconds, if its
  report of that arrives after the end.
- **A restart during a disk failure loses a freeze or a weakness.** `GET /freeze` said frozen after the
  507, and after a restart a drill began. A drill whose task had 0/100 became `interrupted`, not `weak`.
- **Protected dates that the disk refuses don't stop the drill.** It went on getting leases.
- **A fault can last 10 seconds into a freeze or new protected dates,** since its lease is already out.
  Failures that are reported just after a person's stop don't mark the task `weak`.
- **A component with no agents holds nothing back.** A task that also depended on one was drilled and
  proven, with no word of that component's health.
- **An agency can erase its own weakness,** by taking the component off the task and putting it back.
- **One agency can block another.** Its task on the other's component, protected until 9999, ended that
  drill, and no operator could remove the task. It can also fill the portal's quota of components.
- **Enrolling an agent that's slow to start** ends a drill as `reports_missing`, and costs its approval.
- **Some things can't be put right.** No route removes an operator. And after the clock jumped 3 days
  ahead in a drill and was set right, the drill was still `tried_recently` 2 hours later. †

## 2027-01-08, second review, at 1d37f8f

The code is as it was above, so those four bugs stand, and I looked elsewhere. In the built service I
tried many drills that watch one shared component, unusual baselines and traffic, and an agent that
can't undo its fault. I tried odd bodies, paths, hours and cursors, idempotency keys, password changes,
SIGTERM, a second copy, a linked data folder, a journal cut short, a restart on a disk that takes no
writes, and data saved by the first release (13bc498). While other writes were failing, 1,260 reports
from 8 agents were each counted once. On a simulated disk I tried slow and failed syncs. Nothing panicked.

### Bug

**5. Many drills that watch one large component swamp the service, and lose their approvals.**
- Input: `gateway` has 1,000 enrolled servers, and no approval. Each of 999 tasks depends on it and on
  a component of its own, which has 2 servers and 1 spare. All 2,998 agents report healthy and poll
  every 5 seconds, at random offsets. One server of each task's own component counts 100 successes and
  no failures in each report. After 15 seconds, approve `slow` for 60 seconds on those 999 components.
- Right answer: the drills complete and keep their approvals, whether they run together or in turn. The
  portal is within the quotas, no two drills share a task, and every agent follows the protocol.
- The program: nearly all start within 10 seconds, and calls then go from 1 ms to between 5 and 10
  seconds. **997 drills ended as `reports_missing`, and lost their approvals.** 282 reports got 400.
- With 700 servers in `gateway`, 836 ended that way, 162 were `partial` and 1 completed. With 400, calls
  took up to 3.5 seconds, and 2 were `partial`. With 200 servers and 500 tasks, all was well.
- If the tasks don't list `gateway`, the same 2,998 agents get all 999 drills completed, and calls take
  about 1 ms. These runs were on four cores, which the agents shared.

### For the owner to decide

README.md or NOTES.md allows each of these, or says nothing. I saw them all, those marked † in a
simulation. `db` has 2 servers and 1 spare, `renew` is on it with a tolerance of 2, and 90/10 means 90
successes and 10 failures in a report.

- **A server that says it's still under a fault counts as spare capacity.** After a `missing` drill, its
  agent went on naming that drill in every report for over 10 minutes. It said `healthy`, which by the
  protocol leaves the fault out. It was listed as healthy, and **the only other server got a drill**.
  So if an agent fails to undo a fault and says so, nobody is told, and rule 6 doesn't hold.
- **A recent outage in the baseline turns a weakness into a proof.** `renew` had 100/0 for 5 minutes,
  but for five reports of 0/100 that ended 40 seconds before the approval. A drill with 90/10 throughout
  made it `proven`. Without that outage, the same drill's first report made it `weak`.
- **A task whose traffic all but vanishes is proven.** Its reports fell from 1,000/0 to 2/0 for the whole
  of a 60-second `missing` drill, as they might if citizens couldn't reach the portal.
- **A collapse is ignored if other bad news comes first.** One server said unhealthy, or reported
  another task's collapse. Milliseconds later, the other reported 0/100 for `renew`, which stayed
  `untested`, with no failures in the history. With both collapses in one report, both tasks were `weak`.
- **Drills that can't prove anything can crowd out one that could.** `renew` and `pay` had 3/0, which
  makes a baseline, but is too few for a 30-second drill. Both depended on three more components, each
  with both faults approved for 30 seconds. Those drills ran 36 times in 6 hours, and proved nothing.
  `db`'s drill of 300 seconds never ran, and its obstacle was only `task_resting`. †
- **Nobody can sign in while the disk takes no writes.** Logins got 507, while the open drill went on
  getting leases and `/healthz` said ok. So only someone who already has a token can stop or freeze then.
- **A stalled disk costs approvals.** A report waited 16 seconds behind another agency's unrelated edit,
  and its drill ended as `reports_missing`. †
- **`next_opening` can name an opening that's never used.** With a window of one minute and a drill of
  60 seconds, it named the window's start, and afterward the next week's. No drill ran, since the
  10 seconds' wait only begins once the window opens.
