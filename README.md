# Commercial make-good queue
This is a TCP server that schedules the commercials of one cable channel, and finds them new times when live programs push them off the air.

Staff in the traffic department queue *contracts*. Each contract buys a number of *spots*, which are single airings of a commercial, on terms such as its dates, its hours and the spacing between airings. The playback system calls for the list of spots in each commercial *break*, and later reports how long each one aired.

- An *attempt* is one sending of a spot to a break. The spot was *missed* if none of it aired, and *clipped* if only part of it did.
- A *make-good* is a further attempt at a missed or clipped spot, in another break that its contract allows.
- Two spots are *rivals* if they're for different advertisers in the same product category. The server keeps them apart.

A spot that gets no report is *held* for staff to review. One that's still owed when its campaign ends is listed as *unplaced*.

## Running it
Build the server and start it:

    stet build
    export STAFF_TOKENS=ann:change-this-staff-token PLAYBACK_TOKENS=deck:change-this-playback-token
    tmp/main --listen 127.0.0.1:7400 --zone America/New_York --data data

In a second terminal, connect to it with `nc 127.0.0.1 7400`. If you don't have netcat, this does the same:

    bash -c 'exec 3<>/dev/tcp/127.0.0.1/7400; cat <&3 & cat >&3'

Type the lines that are marked `>`, without that mark. The others are the server's replies. Sign in as staff within 30 seconds, and queue three contracts. The first buys one 30-second spot for Ford, in the category `cars`, to air between 18:00 and 23:00 in the first week of March 2035.

    > AUTH staff change-this-staff-token
    OK
    > QUEUE trucks ford cars 30 1 2035-03-01 2035-03-07 18:00-23:00 1h
    OK
    > QUEUE vans fiat cars 30 1 2035-03-01 2035-03-07 18:00-23:00 1h
    OK
    > QUEUE cola coke soda 15 1 2035-03-01 2035-03-31 00:00-24:00 0s
    OK

A connection signs in only once, so playback needs its own. Connect from a third terminal in the same way.

Playback calls for a break of 90 seconds, and gets the cola between the two rivals. A game is going to run over that break, so playback reports all three as missed. The next break is too late at night for the cars, so their make-goods wait a day. Friday's break has nothing to put between them, so the vans wait for another.

    > AUTH playback change-this-playback-token
    OK
    > BREAK thu-1 2035-03-01T22:45:00-05:00 90
    OK 3
    trucks/1 30 ford cars
    cola/1 15 coke soda
    vans/1 30 fiat cars
    > REPORT thu-1 trucks/1 0
    OK missed
    > REPORT thu-1 cola/1 0
    OK missed
    > REPORT thu-1 vans/1 0
    OK missed
    > BREAK thu-2 2035-03-01T23:20:00-05:00 90
    OK 1
    cola/1 15 coke soda
    > BREAK fri-1 2035-03-02T18:10:00-05:00 90
    OK 1
    trucks/1 30 ford cars
    > CONTRACT vans
    OK waiting=1 sent=0 held=0 aired=0 unplaced=0 canceled=0

## The protocol
A request is a line of words, and the first must be `AUTH staff|playback token`. The reply is `OK …` or `ERR code explanation` (src/refusal.stet has them all). A listing is `OK n` and then n lines.

| Who | Request | What it does |
|-|-|-|
| staff | `QUEUE contract advertiser category seconds count first-day last-day hours spacing [options]` | Queues the spots `contract/1` to `contract/count`. Hours can be several windows, as in `06:00-09:00,22:00-02:00` |
| staff | `CANCEL contract` | Sends no more of its spots |
| staff | `REVIEW break spot seconds` | Decides how long a held spot aired |
| playback | `BREAK break start seconds` | Lists `spot seconds advertiser category` in playing order. Call before the break starts, with a new name for each break |
| playback | `MOVE break start` | Gives a break that hasn't started a new start, earlier or later, and replies with its list, which stays the same |
| playback | `REPORT break spot seconds` | Says how long a spot aired. The reply is `aired`, `clipped` or `missed`. Before the break, 0 takes the spot back, unless it's all that keeps two rivals apart |
| both | `HELD [after-spot]` | Lists `spot break start` for spots with no report 15 minutes after their break's end |
| both | `UNPLACED [after-spot]` | Lists `spot advertiser last-day attempts` for spots still owed after their campaign |
| both | `BEHIND [after-contract]` | Lists `contract advertiser last-day make-goods overdue` for each contract that's falling short, and is neither canceled nor ended, by last day and then name |
| both | `CONTRACT contract` | Counts its spots by status |
| both | `SPOT spot` | Lists each break that it was sent to, and what came of it |

### Contracts
`QUEUE` takes these options, in any order. They bind make-goods too, and their days are on the channel's clock. Days are calendar days, even when hours run past midnight. So `22:00-02:00` with `days=fri` allows Friday's first two hours and its last two, and `daily=1` allows a spot on each side of midnight.
- `days=mon,wed,fri` names the weekdays allowed, from `mon tue wed thu fri sat sun`. Without it, all are. The campaign's dates on those weekdays are its *permitted days*.
- `daily=N`, from 1 to 10,000, allows at most N attempts a day. Wholly missed ones don't count.
- `pace=even` keeps each spot out of breaks that start before its *due day*. With C spots and D permitted days, spot n is due on permitted day number 1 + (n − 1) × D ÷ C, rounded down.

An unknown, repeated or malformed option gets `ERR bad_option`, and a contract with no permitted day, or more spots than its daily limit leaves room for, gets `ERR cannot_fit`.

### Breaks and rivals
Any two breaks with spots are at least a second apart, and they're *close* if they're less than 30 seconds apart. A new list leaves out each spot that has a rival anywhere in a close break, earlier or later, unless that rival is on record as wholly missed there. The spot stays waiting.

### Make-goods
Every attempt counts toward its contract's spacing and daily limit, unless it's on record as wholly missed.

A spot that's been clipped three times, by reports or reviews, is never sent again, since its file is probably too short. Wholly missed attempts don't count. It holds up no other spot, and it's waiting until its campaign ends, and then unplaced. Once the file is mended, staff have to queue a new contract for it.

### Moving a break
After a `MOVE`, reports, `HELD`, `SPOT` and a repeated `BREAK` all go by the new start. A move gets `ERR reported` once any spot in the list has an outcome, `ERR superseded` if the break has left that start, `ERR started` if the old or the new start has passed, and `ERR overlap` if it's less than a second from another break, or one of its spots would have a rival in a close one. A refused move changes nothing.

A move can't take a spot outside its terms, even if its contract is canceled. The reply begins `ERR outside_terms spot term`, with the first such spot in playing order, and the first that it breaks of `days` (dates or weekdays), `hours`, `spacing`, `daily` and `pace`. When several breaks are delayed, move the last one first, so that each has room to follow.

A break can't go back to any start that it has left, its first included, since the server can't tell that from a late retry. Playback can name a second later instead. Other breaks can still use that time.

### Listings
`HELD`, `UNPLACED` and `BEHIND` give 1,000 lines at a time. Pass the last spot or contract to get the next page.

In `BEHIND`, `make-goods` counts the missed or clipped spots that are waiting, even those that have been clipped three times. `overdue` counts the never-sent spots whose due day is before today, even without `pace=even`. A contract is listed if either is above 0.

A start is kept to the microsecond. `SPOT` and `HELD` show any fraction of a second, without trailing zeros.

### Retries
A change is on disk before its `OK`. After `ERR unconfirmed` or no reply, send the same line again, which never does anything twice. Full memory also shows as `ERR unconfirmed`, so if that keeps coming, look in the server's log.

### Limits
Names have up to 64 of `a-z`, `0-9`, `.`, `-` and `_`. A spot or a break lasts up to 3,600 seconds, a break has up to 100 spots and a contract up to 10,000, and up to 10,000 campaigns can be running or to come.

## Looking after the server
`STAFF_TOKENS` and `PLAYBACK_TOKENS` each hold `name:token` pairs, separated by commas. Use a private network, since nothing is encrypted, and random tokens, since guesses from there aren't slowed down.

Contracts' dates and hours are in the `--zone`, which can't change once there's a contract. All history is kept, in memory as well as in the data folder.

An earlier build's data opens as it is, but back it up first if you may return to that build. One from before `ERR superseded` refuses the data once a break has been moved, and one from before `QUEUE` had options also refuses it once a contract has any.

## What's proved
`stet prove` shows that these promises hold for any requests, in any order:
1. **A break's list never runs over its length, and never has rivals side by side.** No spot in a new or moved list has a rival in a close break either, unless that rival was wholly missed there. Keeping rivals apart when a spot is taken back is checked as the server runs (see below).
2. **Every spot in a new or moved list keeps its contract's terms, even a make-good.** The whole break is within the permitted days and hours, and keeps the spacing from that contract's other attempts. No daily limit is exceeded, and no paced spot goes before its due day.
3. **A spot is only sent again once it's on record as missed or clipped,** and never after three clips. One with no report is held from 15 minutes after its break's end. Only a report, or a review once it's held, gives it an outcome.
4. **A new list doesn't pass over an owed spot that its terms allow, if it has a place for it.** The exceptions are a spot that's been clipped three times or has a rival in a close break, and one whose contract is canceled or has another spot in the list. A list has no place if it has 100 spots, has too few seconds left, or could only take the spot beside a rival. It isn't rearranged to make one.
5. **No spot or attempt is ever removed from the record,** and a recorded outcome never changes.

### The limits of the proofs
These apply to the promises above and to the rules below:
- They're about the saved lists and reports. The server can't see what really airs, so playback has to play each list as given, at its break's time.
- Reading a request, passing its details to its command, and the text of the reply are only tested. So is which clock and time zone the server goes by.
- The proofs trust the store, time zone and token libraries. They say nothing of a request that panics, which saves nothing.
- Promise 4, and what promise 3 says of a spot with no report, are proved of today's commands. The rest of the promises also bind any command that's added later.

### Other rules that are proved
These hold for today's commands, and for any that's added later:
- **Contracts.** A new contract has all of its spots, and no spot is added in any other way. Its terms and its time zone never change. A cancellation is final, and can't come after the campaign's last day, though working out today's date for that is only tested.
- **Lists.** A list is only made before its break starts, and never changes. Each of its spots has its contract's length, advertiser and category. That contract isn't canceled at the time, and has no other spot in the list. The list's spots are recorded as sent to that break, and no spot is recorded as sent in any other way.
- **Gaps.** A new or moved break is at least a second away from the spots of every other list. A wholly missed spot doesn't count, and a clipped one counts only for the seconds that it aired. The 30 seconds of a close break are measured in the same way.
- **Moves.** A break only moves before it starts, to a time that hasn't passed, and while none of its spots has an outcome. It keeps its length, and its attempts move with it. A move adds no attempt, and nothing else changes an attempt's time. A break never goes back to a start that it has left, so a resent move can't undo a later one. Starts that it left under a build from before `ERR superseded` aren't known.

These hold for today's commands:
- **Calls for a break.** Unless saving fails, a valid call for a new break is refused only if the break has started or is less than a second from another. Playback's reply is made from the saved list, and a list is only given again while none of its spots has an outcome.
- **The choice of spot.** A contract's unsent spot never goes instead of one of its make-goods that's allowed too. Pacing holds back none of its spots on its last permitted day.
- **Moves.** Unless saving fails, a valid move of a break with no outcomes is refused only for a reason that's given under "Moving a break". A move to the start that it already has is accepted at any time, and changes nothing. A confirmed move is saved with its new start, and changes no held spot and none outside its list. A refused move changes nothing, though one that gets `ERR unconfirmed` may have been saved.
- **Reports.** A confirmed report or review has its seconds on record, and changes no other spot.
- **Access.** A caller gets a role only with one of that role's tokens. Only staff can review, and only playback can report or move a break.
- **Saving.** A command succeeds only once the store says that it's saved.

## What's checked as it runs
Before a break starts, no spot can be taken back if that would leave rivals side by side. That's checked at each save, and the check itself is only tested. Once the break has started, nothing checks it.

Each save also checks some of the proved rules again (`State.rules`): that lists, terms and histories are kept, that only owed spots are sent, and none that's been clipped three times, that lists are made and moved in time, and that no break goes back to a start. A change that breaks one saves nothing. Days, hours, spacing, daily limits, pace, the gap between breaks and rivals in close breaks aren't checked again.

## What's only tested
Everything else is only tested, including:
- Which contracts win a full break, which contracts can't fit, and that `CANCEL` takes effect.
- That a valid report or review is accepted, and whose name is recorded with it.
- The listings and tallies. It's proved that an owed spot stays saved, even after three clips, and only tested that `BEHIND` counts it and `UNPLACED` lists it.
- Which error a refusal gets, and which spot and term a refused move names.
- Loading each role's tokens, and who may use requests other than `REVIEW`, `REPORT` and `MOVE`.
- That a failed save is answered with `ERR unconfirmed` and not `OK`, and that confirmed changes survive crashes and disk faults.
- The size limits, and clients that act at once.

`stet test --scripts` runs the tests. src/audit.tests checks the scheduling rules over random days of traffic, and test/run.py runs the built server with the largest contract, the hardest break and the longest campaigns.
