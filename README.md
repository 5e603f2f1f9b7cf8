# Commercial make-good queue
A TCP server for one channel's traffic department. Staff queue contracts for commercials. The playback system calls for each break's list, and later reports how long each spot aired. A missed or clipped spot goes into a later break that honors its contract, one with no report is held for review, and any that are still owed when their campaign ends are listed.

## Running it
    stet build
    export STAFF_TOKENS=ann:change-this-staff-token PLAYBACK_TOKENS=deck:change-this-playback-token
    tmp/main --listen 127.0.0.1:7400 --zone America/New_York --data data

Each variable holds `name:token` pairs, separated by commas. Use a private network, since nothing is encrypted, and random tokens, since guesses from there aren't slowed down. Contracts' dates and hours are in the `--zone`, which can't change once there's a contract. All history is kept, in memory as well as in the data folder. Data from before `QUEUE` had options opens as it is, but back it up first if you may return to such a build, which refuses contracts that this one has saved.

Staff queue three contracts:

    > AUTH staff change-this-staff-token
    OK
    > QUEUE trucks ford cars 30 1 2035-03-01 2035-03-07 18:00-23:00 1h
    OK
    > QUEUE vans fiat cars 30 1 2035-03-01 2035-03-07 18:00-23:00 1h
    OK
    > QUEUE cola coke soda 15 1 2035-03-01 2035-03-31 00:00-24:00 0s
    OK

A game then runs over a break. The next is too late at night for the cars, so they wait a day:

    > AUTH playback change-this-playback-token
    OK
    > BREAK thu-1 2035-03-01T22:45:00-05:00 90
    OK 3
    trucks/1 30 ford cars
    cola/1 15 coke soda
    vans/1 30 fiat cars
    > REPORT thu-1 trucks/1 0
    OK missed
    > REPORT thu-1 cola/1 0
    OK missed
    > REPORT thu-1 vans/1 0
    OK missed
    > BREAK thu-2 2035-03-01T23:20:00-05:00 90
    OK 1
    cola/1 15 coke soda
    > BREAK fri-1 2035-03-02T18:10:00-05:00 90
    OK 1
    trucks/1 30 ford cars
    > CONTRACT vans
    OK waiting=1 sent=0 held=0 aired=0 unplaced=0 canceled=0

## The protocol
A request is a line of words, and the first must be `AUTH staff|playback token`. The reply is `OK …` or `ERR code explanation` (src/refusal.stet has them all). A listing is `OK n` and then n lines.

| Who | Request | What it does |
|-|-|-|
| staff | `QUEUE contract advertiser category seconds count first-day last-day hours spacing [options]` | Queues the spots `contract/1` to `contract/count`. Hours can be several windows, as in `06:00-09:00,22:00-02:00` |
| staff | `CANCEL contract` | Sends no more of its spots |
| staff | `REVIEW break spot seconds` | Decides how long a held spot aired |
| playback | `BREAK break start seconds` | Lists `spot seconds advertiser category` in playing order. Call before the break starts, with a new name for each break |
| playback | `MOVE break start` | Gives a break that hasn't started a new start, earlier or later, and replies with its list, which stays the same |
| playback | `REPORT break spot seconds` | Says how long a spot aired. The reply is `aired`, `clipped` or `missed`. Before the break, 0 takes the spot back, unless it's all that keeps two rivals apart |
| both | `HELD [after-spot]` | Lists `spot break start` for spots with no report 15 minutes after their break's end |
| both | `UNPLACED [after-spot]` | Lists `spot advertiser last-day attempts` for spots still owed after their campaign |
| both | `BEHIND [after-contract]` | Lists `contract advertiser last-day make-goods overdue` for each contract that's falling short, and is neither canceled nor ended, by last day and then name |
| both | `CONTRACT contract` | Counts its spots by status |
| both | `SPOT spot` | Lists each break that it was sent to, and what came of it |

`QUEUE` takes these options, in any order. They bind make-goods too, and their days are on the channel's clock.
- `days=mon,wed,fri` names the weekdays allowed, from `mon tue wed thu fri sat sun`. Without it, all are. The campaign's dates on those weekdays are its *permitted days*.
- `daily=N`, from 1 to 10,000, allows at most N attempts a day. Wholly missed ones don't count.
- `pace=even` keeps each spot out of breaks that start before its *due day*. With C spots and D permitted days, spot n is due on permitted day number 1 + (n − 1) × D ÷ C, rounded down.

An unknown, repeated or malformed option gets `ERR bad_option`, and a contract with no permitted day, or more spots than its daily limit leaves room for, gets `ERR cannot_fit`.

After a `MOVE`, reports, `HELD`, `SPOT` and a repeated `BREAK` all go by the new start. A move gets `ERR reported` once any spot in the list has an outcome, `ERR started` if the old or the new start has passed, and `ERR overlap` if it's too close to another break. It gets `ERR outside_terms` if a spot would break its contract's dates, hours, spacing or options. A refused move changes nothing, and playback can still take the spots back and call for a new break.

In `BEHIND`, `make-goods` counts the missed or clipped spots that are waiting for a break. `overdue` counts the never-sent spots whose due day is before today, even without `pace=even`. A contract is listed if either is above 0.

`HELD`, `UNPLACED` and `BEHIND` give 1,000 lines at a time. Pass the last spot or contract to get the next page.

A change is on disk before its `OK`. After `ERR unconfirmed` or no reply, send the same line again, which never does anything twice.

Names have up to 64 of `a-z`, `0-9`, `.`, `-` and `_`. A spot or a break lasts up to 3,600 seconds, a break has up to 100 spots and a contract up to 10,000, and up to 10,000 campaigns can be running or to come.

## What's proved
The proofs take the store, time zone and token libraries at their word, and say nothing of a request that panics, which saves nothing.

Of everything that's saved, by today's commands or by one that's added later:
- A break's list never runs over its length, never has competing advertisers side by side, and never changes, even if the break moves.
- Each spot in a new list has its contract's length, advertiser and category, and that contract isn't canceled and has no other spot in the list. Each local minute of the break is within the contract's permitted days and hours, and the break keeps its spacing from every saved attempt that may have aired or may yet. Reading the terms and times from a request is only tested.
- A new list never takes a contract over its daily limit, counting every saved attempt that may have aired or may yet, and never has a paced spot before its due day. A day runs from its first instant to the next day's, as the time zone library gives them.
- A break only moves before it starts, to a time that hasn't passed, and while none of its spots has an outcome. It keeps its length, its spots' attempts move with it, and none is added. An attempt's time changes in no other way.
- At its new time, a moved break keeps each of its spots' permitted days, hours, spacing, daily limit and pace, as a new list has to, even for a canceled contract. Only its own attempts are left out of the count.
- A spot is only sent if it's new, or was already known to have fallen short. So one that's unreported, or on record as aired in full, never goes to another break.
- A list is only made before its break starts. So a make-good's break is later than any that had started when it was chosen.
- A new or moved break is at least a second away from the spots in every other saved list, apart from those that were wholly missed.
- Each spot in a new list is recorded as sent to that break, and no spot is recorded as sent without one.
- A new contract has all of its spots, and no spot is added in any other way. No spot or attempt is ever removed, and a recorded outcome, a contract's terms and its time zone never change. A cancellation is final, and can't come after the campaign.

Of today's commands:
- No saved spot that all of its terms allow in a new break is passed over, unless the list has another spot of its contract, or there's nowhere to add it to the finished list. An unsent spot never goes instead of a make-good of its contract that's allowed too. Which spots win when a break is full is only tested.
- Pacing holds back none of a contract's spots on its last permitted day.
- Unless it can't be saved, a well-formed call for a new break is refused exactly when the break has started, or is less than a second from a saved one whose spots may be on the air.
- Unless it can't be saved, a well-formed move of a break with no outcomes is refused exactly when it's to a different start, and either start has passed, it's too close to another break, or a spot's terms don't allow it. Which error it gets is only tested.
- A move that's confirmed is saved with the start that was asked for, and changes no spot outside its list. One that's refused, or is to the start that the break already has, changes nothing.
- Playback's reply is made from the saved list, and a list is only given again while none of its spots has an outcome. The reply's text is only tested.
- A report or review that's confirmed is on record, and changes no other spot.
- No command changes an unreported spot, except a report on it, a review of it once it's held, or a move of its break, which only changes its time and never once it's held. It's held from 15 minutes after its break's end.
- A caller gets a role only if a token is accepted for that role. Only staff can review, and only playback can report or move a break. A command is confirmed only after the store says that it's saved.

## What's checked as it runs
The proved rules on histories, sending, contracts, and when lists are made or moved and that they're fixed are also checked at each save (`State.rules`), and a change that breaks one saves nothing. The checks of days, hours, spacing, daily limits, pace and the gap between breaks aren't repeated there.

Each save is also checked for leaving rivals side by side among the spots that remain in a break that hasn't started. It's proved that no command fails that check, and the check itself is tested.

A few facts that span tables are assumed by the proofs and checked where they're used, such as that each spot in an old list has an attempt in that break, and aired for no more than its length, and that the attempts in a break that's moving haven't started.

## What's only tested
Everything else, including the parser, which contracts can't fit, the order of urgency, the listings and tallies, which clock and zone the server goes by, the limits, clients that act at once, and that confirmed changes survive crashes and disk faults. So it's proved that an owed spot stays saved, and only tested that `UNPLACED` lists it. src/audit.tests checks the scheduling rules over random days of traffic, and test/run.py runs the built server with the largest contract, the hardest break and the longest campaigns.
