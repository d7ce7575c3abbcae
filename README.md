# Public Portal Failure Drills

This HTTP service finds out whether citizens can still do a public task, such as renewing a license,
when one of the servers behind it is slow or missing. Agencies list their *components*, which are groups
of servers, and the *tasks* that depend on them. A component's owner then approves short *drills*.

An *agent* on each server reports its health, and polls for a drill to apply. The service hands out the
drill with the most left to test, ends it if a task suffers, and keeps a map of what has been proven.
The agent isn't included, but its protocol is below. NOTES.md has the rules, and their finer limits.

## Running a first drill

    stet build
    OPERATOR_NAME=operator OPERATOR_PASSWORD='a long first password' tmp/main

Then run this in another shell. It takes 20 seconds.

```sh
call() { curl -s -X "$2" "127.0.0.1:8080$3" -H "Authorization: Bearer $1" ${4:+--json "$4"}; echo; }
field() { python3 -c "import json, sys; print(json.load(sys.stdin)['$1'])"; }
log_in() { curl -s 127.0.0.1:8080/login --json "$1" | field token; }

# The operator adds Ann, who lists a component and a task, and approves a drill.
{
  operator=$(log_in '{"name": "operator", "password": "a long first password"}')
  call $operator POST /people '{"name": "ann", "password": "a password for now", "agency": "motor"}'
  ann=$(log_in '{"name": "ann", "password": "a password for now"}')
  call $ann PUT /components/db '{"servers": 2, "spare": 1}'
  call $ann PUT /tasks/renew '{"components": ["db"], "time_zone": "America/New_York",
    "protected_dates": [{"first": "2027-04-14", "last": "2027-04-15"}]}'
  call $ann PUT /components/db/approvals/slow '{"seconds": 30, "until": "2030-01-01T00:00:00Z"}'
  a=$(call $ann PUT /components/db/agents/a | field key)
  b=$(call $ann PUT /components/db/agents/b | field key)
} > /dev/null

# Play the agents of both servers. In the fourth round, the task starts to fail.
for failed in 0 0 0 30; do
  health='"healthy": true, "measured_at": "'$(date -u +%FT%TZ)'"'
  counts='"tasks": {"renew": {"succeeded": 100, "failed": '$failed'}}'
  call $a POST /agent/report "{$health}" > /dev/null
  call $b POST /agent/report "{$health, $counts}" > /dev/null
  call $a POST /agent/poll
  sleep 5
done
call $ann GET /history
call $ann GET /map
```

It prints the four polls, the history and the map, which are shortened here. The third poll gets a
drill. The task then suffers, so the fourth gets none, and the map calls the task `weak`.

```
{"drill":null}
{"drill":null}
{"drill":{"id":"…","fault":"slow","delay_ms":2000,"lease_ms":10000,"ends_at":"…"}}
{"drill":null}
{"drills":[{…,"comparisons":[{"task":"renew","before":{"succeeded":300,"failed":0},
  "during":{"succeeded":100,"failed":30},…,"verdict":"suffered"}],"ending":"task_suffered",…}]}
{"tasks":[{"task":"renew","agency":"motor","results":[{"component":"db","fault":"slow","status":"weak",…},
  {"component":"db","fault":"missing","status":"untested"}]}]}
```

The service listens on `HOST`:`PORT` (127.0.0.1:8080), and keeps its data in `DATA` (data/). Once it's
deployed, `HOSTS` lists the names that it answers to. It logs every report and poll to standard error,
which is about 4 MB a day for each agent, so rotate the log.

## How a drill goes

### Starting

A drill scores 2 for each untested task on its component, and 1 for each that's outdated or weak. Once
it could start, it waits 10 seconds, and gives way to any drill that shares a task and scores higher.
Until then, its readiness shows the first of these obstacles. Waiting costs no approval or result.

| `obstacle` | Why the drill can't start |
|-|-|
| `frozen` | An operator has frozen the portal. |
| `not_approved` | The fault has no approval that would last to the drill's end. |
| `nothing_to_test` | The drill scores 0. |
| `tried_recently` | A drill of this fault on this component ended within the last hour. |
| `protected_dates` | It would overlap a task's protected dates. These are whole days in the task's time zone, including the last. |
| `outside_hours` | It wouldn't lie wholly within the hours of its component and of each of its tasks. Having no hours allows any time. |
| `task_in_drill` | One of its tasks is under another drill. |
| `task_resting` | One of its tasks had a drill within the last 10 minutes. |
| `server_unhealthy` | A server behind its tasks says that it's unhealthy. |
| `no_spare_capacity` | The component has no healthy server to spare. One that's silent, or has no agent, counts as down. |
| `no_baseline` | One of its tasks has no *baseline* to compare with. That takes 20 attempts in the last 5 minutes, some in the last 15 seconds, with 90% success and no fall in the last 30 seconds. |
| `server_silent` | An enrolled server behind its tasks hasn't reported in the last 15 seconds, or since it was enrolled, or since a restart. |
| `fault_not_undone` | The last report from a server behind its tasks named a drill. |
| `service_busy` | The open drills would then watch over 100,000 servers, where each counts once for each drill that watches it. |

### Ending

A drill *watches* its tasks, and every enrolled server of every component behind them. It's *open* until
its end is saved. An approval stands for many drills, but the endings marked * withdraw it.

| `ending` | What happened |
|-|-|
| `completed` | Its time is up, and every server and task has been reported on since. |
| `partial` | Its time is up too, but the agent's permission to apply the fault ran out on the way, or a report from the drilled server didn't name it. Reports in its first and last second are excused. |
| `task_suffered` * | A task failed too often, in the whole drill or in any 15 seconds of it. |
| `server_unhealthy` * | A server that it watches said that it's unhealthy. |
| `reports_missing` * | For 15 seconds, a server that it watches sent no report, or a task had no attempts, or the drilled server didn't say that it's applying the fault. |
| `stopped` * | A person stopped it. |
| `interrupted` * | This service restarted, or its clock was set back by a second or more in all. |
| `frozen` | An operator froze the portal. |
| `portal_changed` | Its approval, its tasks or a component behind them changed, or new hours leave out some of it. Or its approver was removed, or an agent that it watches was removed, replaced or revoked. |

A task's *expected* failures are what its baseline's rate plus its tolerance would give. It suffers if
its failures are over those plus a *margin* for chance, which is three times their square root, or 2 if
that's more. So if 9 failures are expected, it suffers at 19. It always suffers once a third of 20 or
more attempts fail.

### Results

A drill shows one comparison for each task:
- `before` counts the attempts in its baseline.
- `during` counts those that were measured or reported by the drill's end. A report that arrives late
  is included if the drill is still going, and its successes help to prove the task.
- `latest` counts those in the 15 seconds up to the last report that had attempts. It may include
  reports that were made just after the drill.
- `verdict` is `suffered`, `held_up` or `inconclusive`. A task has `held_up` if the drill completed, and
  it stayed within its tolerance over the whole drill, with no margin. It also needs 20 attempts, and
  a quarter of its baseline's pace.

The map has a status for each task, component and fault, which begins as `untested`. A task that held up
is `proven`. It's `outdated` after 30 days, or once its tolerance, its list of components or any of those
components changes. A task that suffered is `weak` until a later drill proves it.

## What's proved, and what's only tested

Stet's compiler proves a few rules for every possible input, apart from the gaps below:
- No drill starts without its owner's approval, on protected dates, outside its hours, during a freeze,
  on a task that already has one, or without a healthy server to spare.
- An agent is only ever allowed to apply a fault for 10 seconds at a time. That permission isn't renewed
  once a task suffers, or a server behind it is unhealthy or silent.
- The map only says `proven` if a whole drill showed it, and nothing behind the task has changed since.

It's only tested that drills do start, that their endings are recorded, that the right people can sign
in and call each route, and that the service copes with races, crashes and a failing disk. Nothing here
can check that an agent obeys, reports truthfully or has its clock right, or that the agencies' lists
are complete. The rest of this part is for a reviewer.

### Where the proofs stop

They take the libraries' word for the store's tables and the time zones, and go by this service's clock.
They don't cover reading and writing JSON. There are three other gaps:
- **A fault can outlast its drill.** If a drill ends early, its agent may have up to 10 seconds of
  permission left. That can reach into a freeze, or into dates or hours that were only just set.
- **Only reports that are taken count.** One that's stale, repeated or overtaken ends a drill if it says
  unhealthy, but is otherwise ignored. So it can't keep a drill from starting, and its failures can't
  keep a task from being proven. A malformed report does nothing at all.
- **A report that arrives after a drill's end is placed by its agent's clock,** which may be 10 seconds
  off. A slow clock lets later successes pass for the drill's own. A fast one makes a delayed report seem
  to reach across the end. Such reports are added together, whatever the clocks, so other agents' later
  successes can make up for its failures. Either can hide a weakness, or prove a task that went over
  its tolerance.

### In more detail

**Starting.** The rules for starting are proved of every route and job. They include that each enrolled
server behind the drill's tasks has just reported healthy and named no drill, and that a removed person's
servers stay enrolled and hold drills back. It's also proved that only servers behind a drill's own tasks
make it `server_silent` or `fault_not_undone`, and that `next_opening` is the earliest there is.

Only tests check the order in which drills start, which obstacle and tasks readiness shows, and that
other silent servers hold a drill back in no other way. Only tests check that a drill waits for a recent
fall or a busy service, and that a restart forgets earlier reports. For dates and hours, only tests check
that those which were sent are the ones saved, which weekday a date falls on, that the years 0, 9998 and
9999 work, and that no zone's date goes backward before 2100.

**Reports and polls.** It's proved that a drill watches every task and enrolled server that it should.
Each report that's taken reaches it and is counted once, and any word that such a server is unhealthy
ends it. A poll only gets permission for its own server's drill, which lasts at most five minutes, and
never for more than 15 seconds past the last report on any of its servers or tasks. Unless the clock is
set back, a drill that's over stays over, and no report is taken twice. A revoked key speaks for no server.

Only tests check which server a key is for, that a revoked key gets a 401, and what the list of agents
shows. Only tests check that a stale report of ill health gets the ending `server_unhealthy` and spares
other drills, and that a clock set back ends a drill. One of them compares a whole drill with a plain
model, under generated lapses and interruptions.

**Judging.** It's proved that a task suffers just when its counts are as bad as "Ending" says, and that
a third of 20 or more failing gets the ending `task_suffered`. A task is proved to hold up only as
"Results" says, and with at least 80% success. A change behind it ends its drill and outdates its results.
After `reports_missing`, no task whose attempts had stopped stays proven for that component and fault.

Only tests check how the baseline and the last 15 seconds are added up, and that going over the margin
gets the ending `task_suffered`. Only tests check that the task is then `weak`, that endings withdraw
approvals, and that a result which was put in doubt is kept. They also show that a fall in traffic costs
nothing, and that delayed reports neither hide a collapse nor keep a busy task from being proven.

**Freezes and a failing disk.** It's proved that no drill is open while a freeze is saved. Ending one as
`frozen` or `portal_changed` costs no approval or result, and never hides that a task had suffered. If a
poll knows of a freeze that the disk refused, it gets no drill, and one that was going ends as `frozen`.

Only tests check that the service remembers such a freeze and applies it in every route and job, and that
saving hours or a freeze costs nothing else. Only tests check that a stop or an unhealthy server ends a
drill while the disk takes no writes.

**Checked as it runs.** On every change, the service checks who may edit what, a drill's length, a task's
rest, how many servers the drills watch, and that the history is never rewritten. Only tests check who may
stop a drill or withdraw an approval, and that only operators can tell who has an account.

**Size.** A test runs a drill on the largest portal that the quotas allow. Another checks that a poll and
readiness each take under a second with 1,000 tasks of 20 windows. slow/gateway.py, which is run by hand,
takes 15 minutes to complete 999 drills behind one gateway, 99 at a time. These were measured on four cores:

| Portal | What it takes |
|-|-|
| The largest | It uses about 80 MB, or 140 MB with a full map, besides its history. A round of reports takes 1 to 4 seconds, and a round of polls about 1. |
| The same, with a drill ready on every component | The polls take 3 to 5 seconds, or up to 7 while some agent is revoked or has yet to report, so the agents fall behind. Giving everything 20 windows of hours adds 1 to 2 seconds. |
| 1,000 tasks of 20 windows on one component | A poll takes about 0.02 seconds, and readiness 0.2. |
| 999 drills behind a gateway of 1,000 servers | A report and a poll together take under 0.3 seconds, or up to 1 with a gateway of 3,000. |

## Routes for people

Send the token from `/login` as a bearer token. Everyone who's signed in may read all but `/people`.
Only the agency that listed a component or a task may change it. Names are up to 64 lower-case
letters, digits and hyphens. An error is `{"error": code, "message": text}`.

| Route | Body, and notes |
|-|-|
| `POST /login`, `POST /logout` | `name`, `password` |
| `PUT /password` | `old_password`, `password`. The reply has a new token. |
| `GET`, `POST /people`, `DELETE /people/:id` | `name`, `password`, `agency`. These are for operators. |
| `GET /components`; `GET`, `PUT`, `DELETE /components/:name` | `servers`, how many of them are `spare`, and an optional `release` label. Change that at each deploy. |
| `GET /tasks`; `GET`, `PUT`, `DELETE /tasks/:name` | `components` of any agency, `time_zone`, `protected_dates`, and a `tolerance` of 0 to 10 percentage points, which is 2 if it's left out. |
| `GET`, `PUT`, `DELETE /components/:name/hours` or `/tasks/:name/hours` | `time_zone`, and 1 to 20 `windows` such as `{"days": ["mon", "tue"], "from": "09:00", "to": "17:00"}`. `to` may be `24:00`, and is on the next day if it's before `from`. `GET` gives `{}` if there are none. |
| `GET /components/:name/approvals`; `PUT`, `DELETE …/approvals/:fault` | The fault is `slow` or `missing`. Each drill lasts `seconds` (30 to 300), and is over by `until`. |
| `GET /components/:name/agents`; `PUT`, `DELETE …/agents/:server` | `PUT` shows the agent's `key` once, and replaces any earlier one. An agent is `revoked` once the person who was shown its key is removed. If its last report named a drill that isn't open, its entry has that id as `drill`. |
| `GET /components/:name/readiness` | This shows each fault's `score` and `obstacle`. With `no_baseline`, `tasks` names those that lack one, in alphabetical order. `next_opening` is the first moment in the next 30 days, if any, that fits the approval, the protected dates and the hours. |
| `GET /drills`, `GET /drills/:id`, `GET /history` | These show the open and past drills. The history is kept for good. |
| `POST /drills/:id/stop` | An operator, the component's agency, or that of an affected task may stop a drill. If the disk takes no writes, it still stops, and the reply is an empty 202. |
| `GET`, `PUT`, `DELETE /freeze` | An operator freezes the portal with a `reason` of 1 to 200 characters. That ends every drill, and lets none start until it's lifted. |
| `GET /map` | This shows every task's results. |
| `GET /healthz` | Anyone may call it. |

`/history` and `/map` come in pages, so pass a reply's `next` as `?from=`. A portal may have 1,000
components, 1,000 tasks and 5,000 agents, and a task 50 components and 100 protected periods.

## What an agent has to do

Its key is a bearer token, and `GET /agent` says which server that's for. Every 5 seconds:

1. `POST /agent/report`, and send it again if it gets no answer or a 5xx. Send one at a time, in
   order. If its first try is refused as `stale_report`, add its counts to the next. Don't do that
   after a later try, or send it again with a new key, since it may have been counted. It has:
   - `measured_at`, which is later than in the last report, and within 10 seconds of now.
   - `healthy`: whether the server is well, apart from any fault that the agent is applying.
   - `drill`: the id of the drill that it's applying, if any. Go on naming it until the fault is undone.
   - `tasks`: how many attempts `succeeded` and `failed` since the last report, up to a million
     each. Only one agent should count each attempt. Probe a quiet task, so that it has some.
2. `POST /agent/poll`. If the reply's `drill` is null, apply no fault. Otherwise apply its `fault`:
   for `slow`, delay responses by `delay_ms`, and for `missing`, take the server out of service.
   **Undo the fault `lease_ms` after the poll was sent,** unless a later poll has renewed it.
