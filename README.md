# Commercial make-good queue
A TCP server for one channel's traffic department. Staff queue contracts for commercials. The playback system calls for each break's list, and later reports how long each spot aired. A missed or clipped spot goes into a later break that honors its contract, one with no report is held for review, and any that are still owed when their campaign ends are listed.

## Running it
    stet build
    export STAFF_TOKENS=ann:change-this-staff-token PLAYBACK_TOKENS=deck:change-this-playback-token
    tmp/main --listen 127.0.0.1:7400 --zone America/New_York --data data

Each variable holds `name:token` pairs, separated by commas. Use a private network, since nothing is encrypted, and random tokens, since guesses from there aren't slowed down. Contracts' dates and hours are in the `--zone`, which can't change once there's a contract. All history is kept, in memory as well as in the data folder. An earlier build's data opens as it is, but back it up first if you may return to that build. One from before `ERR superseded` refuses the data once a break has been moved, and one from before `QUEUE` had options also refuses it once a contract has any.

Staff queue three contracts:

    > AUTH staff change-this-staff-token
    OK
    > QUEUE trucks ford cars 30 1 2035-03-01 2035-03-07 18:00-23:00 1h
    OK
    > QUEUE vans fiat cars 30 1 2035-03-01 2035-03-07 18:00-23:00 1h
    OK
    > QUEUE cola coke soda 15 1 2035-03-01 2035-03-31 00:00-24:00 0s
    OK

A game then runs over a break. The next is too late at night for the cars, so they wait a day:

    > AUTH playback change-this-playback-token
    OK
    > BREAK thu-1 2035-03-01T22:45:00-05:00 90
    OK 3
    trucks/1 30 ford cars
    cola/1 15 coke soda
    vans/1 30 fiat cars
    > REPORT thu-1 trucks/1 0
    OK missed
    > REPORT thu-1 cola/1 0
    OK missed
    > REPORT thu-1 vans/1 0
    OK missed
    > BREAK thu-2 2035-03-01T23:20:00-05:00 90
    OK 1
    cola/1 15 coke soda
    > BREAK fri-1 2035-03-02T18:10:00-05:00 90
    OK 1
    trucks/1 30 ford cars
    > CONTRACT vans
    OK waiting=1 sent=0 held=0 aired=0 unplaced=0 canceled=0

## The protocol
A request is a line of words, and the first must be `AUTH staff|playback token`. The reply is `OK …` or `ERR code explanation` (src/refusal.stet has them all). A listing is `OK n` and then n lines.

| Who | Request | What it does |
|-|-|-|
| staff | `QUEUE contract advertiser category seconds count first-day last-day hours spacing [options]` | Queues the spots `contract/1` to `contract/count`. Hours can be several windows, as in `06:00-09:00,22:00-02:00` |
| staff | `CANCEL contract` | Sends no more of its spots |
| staff | `REVIEW break spot seconds` | Decides how long a held spot aired |
| playback | `BREAK break start seconds` | Lists `spot seconds advertiser category` in playing order. Call before the break starts, with a new name for each break |
| playback | `MOVE break start` | Gives a break that hasn't started a new start, earlier or later, and replies with its list, which stays the same |
| playback | `REPORT break spot seconds` | Says how long a spot aired. The reply is `aired`, `clipped` or `missed`. Before the break, 0 takes the spot back, unless it's all that keeps two rivals apart |
| both | `HELD [after-spot]` | Lists `spot break start` for spots with no report 15 minutes after their break's end |
| both | `UNPLACED [after-spot]` | Lists `spot advertiser last-day attempts` for spots still owed after their campaign |
| both | `BEHIND [after-contract]` | Lists `contract advertiser last-day make-goods overdue` for each contract that's falling short, and is neither canceled nor ended, by last day and then name |
| both | `CONTRACT contract` | Counts its spots by status |
| both | `SPOT spot` | Lists each break that it was sent to, and what came of it |

`QUEUE` takes these options, in any order. They bind make-goods too, and their days are on the channel's clock. Days are calendar days, even when hours run past midnight. So `22:00-02:00` with `days=fri` allows Friday's first two hours and its last two, and `daily=1` allows a spot on each side of midnight.
- `days=mon,wed,fri` names the weekdays allowed, from `mon tue wed thu fri sat sun`. Without it, all are. The campaign's dates on those weekdays are its *permitted days*.
- `daily=N`, from 1 to 10,000, allows at most N attempts a day. Wholly missed ones don't count.
- `pace=even` keeps each spot out of breaks that start before its *due day*. With C spots and D permitted days, spot n is due on permitted day number 1 + (n − 1) × D ÷ C, rounded down.

An unknown, repeated or malformed option gets `ERR bad_option`, and a contract with no permitted day, or more spots than its daily limit leaves room for, gets `ERR cannot_fit`.

A spot that's been clipped three times, by reports or reviews, is never sent again, since its file is probably too short. Wholly missed attempts don't count. It holds up no other spot, and it's waiting until its campaign ends, and then unplaced.

Any two breaks with spots are at least a second apart, and they're *close* if they're less than 30 seconds apart. A new list leaves out each spot that has a rival anywhere in a close break, earlier or later, unless that rival is on record as wholly missed there. The spot stays waiting.

After a `MOVE`, reports, `HELD`, `SPOT` and a repeated `BREAK` all go by the new start. A move gets `ERR reported` once any spot in the list has an outcome, `ERR superseded` if the break has left that start, `ERR started` if the old or the new start has passed, and `ERR overlap` if it's less than a second from another break, or one of its spots would have a rival in a close one. A refused move changes nothing.

A move can't take a spot outside its terms, even if its contract is canceled. The reply begins `ERR outside_terms spot term`, with the first such spot in playing order, and the first that it breaks of `days` (dates or weekdays), `hours`, `spacing`, `daily` and `pace`. When several breaks are delayed, move the last one first, so that each has room to follow.

A break can't go back to any start that it has left, its first included, since the server can't tell that from a late retry. Playback can name a second later instead. Other breaks can still use that time.

In `BEHIND`, `make-goods` counts the missed or clipped spots that are waiting, even those that have been clipped three times. `overdue` counts the never-sent spots whose due day is before today, even without `pace=even`. A contract is listed if either is above 0.

A start is kept to the microsecond. `SPOT` and `HELD` show any fraction of a second, without trailing zeros.

`HELD`, `UNPLACED` and `BEHIND` give 1,000 lines at a time. Pass the last spot or contract to get the next page.

A change is on disk before its `OK`. After `ERR unconfirmed` or no reply, send the same line again, which never does anything twice. Full memory also shows as `ERR unconfirmed`, so if that keeps coming, look in the server's log.

Names have up to 64 of `a-z`, `0-9`, `.`, `-` and `_`. A spot or a break lasts up to 3,600 seconds, a break has up to 100 spots and a contract up to 10,000, and up to 10,000 campaigns can be running or to come.

## What's proved
These limits apply to every rule below:
- The rules are about the saved lists and reports. The server can't see what really airs, so playback has to play each list as given, at its break's time.
- Reading a request, passing its details to its command, and the text of the reply are only tested. So is which clock and time zone the server goes by.
- The proofs trust the store, time zone and token libraries. They say nothing of a request that panics, which saves nothing.

An *attempt* is one sending of a spot to a break. It counts toward spacing and daily limits unless it's on record as wholly missed.

These hold for today's commands, and for any that's added later:
- A break's list never runs over its length, never has competing advertisers side by side, and never changes. Keeping rivals apart when a spot is taken back is checked at each save (see below).
- Each spot in a new list has its contract's length, advertiser and category. That contract isn't canceled, and has no other spot in the list.
- Each spot in a new or moved list keeps its contract's terms. The whole break is within the permitted days and hours, and keeps the spacing from that contract's other attempts. No daily limit is exceeded, and no paced spot goes before its due day.
- A new or moved break is at least a second away from the spots of every other list. A wholly missed spot doesn't count, and a clipped one counts only for the seconds that it aired.
- No spot in a new or moved list has a rival in a break that's less than 30 seconds away, unless that rival was wholly missed there. The 30 seconds are measured as that one second is.
- A list is only made before its break starts, so a make-good never goes into a break that's under way or over.
- A break only moves before it starts, to a time that hasn't passed, and while none of its spots has an outcome. It keeps its length, and its attempts move with it. A move adds no attempt, and nothing else changes an attempt's time.
- A break never goes back to a start that it has left, so a resent move can't undo a later one. Starts that it left under an earlier build aren't known.
- A spot is only sent if it's new, or already on record as missed or clipped. So one that's unreported, or aired in full, never goes to another break. Nor does one that's been clipped three times.
- Each spot in a new list is recorded as sent to that break, and no spot is recorded as sent in any other way.
- A new contract has all of its spots, and no spot is added in any other way. No spot or attempt is ever removed. A recorded outcome, a contract's terms and its time zone never change.
- A cancellation is final, and can't come after the campaign's last day. Working out today's date for that is only tested.

These hold for today's commands:
- A new list never passes over an owed spot that its terms allow, unless it's been clipped three times, it has such a rival in a close break, or the list has another spot of that contract or no place for it. A list has no place if it has 100 spots, has too few seconds left, or could only take the spot beside a rival. It isn't rearranged to make one. Which contracts win a full break is only tested.
- A contract's unsent spot never goes instead of one of its make-goods that's allowed too.
- Pacing holds back none of a contract's spots on its last permitted day.
- Unless saving fails, a valid call for a new break is refused only if the break has started or is less than a second from another.
- Unless saving fails, a valid move of a break with no outcomes is refused only if the break has left the new start, either start has passed, it's less than a second from another break, a spot would have a rival in a close break, or a spot's terms don't allow it. A move to the start that it already has is accepted at any time, and changes nothing.
- A confirmed move is saved with its new start, and changes no spot outside its list. A refused move changes nothing, though one that gets `ERR unconfirmed` may have been saved.
- Playback's reply is made from the saved list, and a list is only given again while none of its spots has an outcome.
- A confirmed report or review has its seconds on record, and changes no other spot. That a valid one is accepted, and whose name is recorded with it, are only tested.
- An unreported spot is held from 15 minutes after its break's end. Only a report, or a review once it's held, gives it an outcome. A held spot is never moved.
- A caller gets a role only with one of that role's tokens. Only staff can review, and only playback can report or move a break. Loading each role's tokens, and who may use the other commands, are only tested.
- A command succeeds only once the store says that it's saved. That a failed save is answered with `ERR unconfirmed`, and not `OK`, is only tested.

## What's checked as it runs
Before a break starts, no spot can be taken back if that would leave rivals side by side. That's checked at each save, and the check itself is only tested. Once the break has started, nothing checks it.

Each save also checks some of the proved rules again (`State.rules`): that lists, terms and histories are kept, that only owed spots are sent, and none that's been clipped three times, that lists are made and moved in time, and that no break goes back to a start. A change that breaks one saves nothing. Days, hours, spacing, daily limits, pace, the gap between breaks and rivals in close breaks aren't checked again.

The proofs assume a few facts, which are checked where they're used. For example, each spot in a saved list has an attempt in that break, and aired for no more than its length.

## What's only tested
Everything else, including which error a refusal gets, which spot and term a refused move names, which contracts can't fit, that `CANCEL` takes effect, the listings and tallies, the size limits, clients that act at once, and that confirmed changes survive crashes and disk faults. So it's proved that an owed spot stays saved, even after three clips, and only tested that `BEHIND` counts it and `UNPLACED` lists it. src/audit.tests checks the scheduling rules over random days of traffic, and test/run.py runs the built server with the largest contract, the hardest break and the longest campaigns.
