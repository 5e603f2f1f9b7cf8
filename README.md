# Commercial make-good queue
A TCP server for one channel's traffic department. Staff queue contracts for commercials. The playback system calls for each break's list, and later reports how long each spot aired. A missed or clipped spot goes into a later break that honors its contract, one with no report is held for review, and any that are still owed when their campaign ends are listed.

## Running it
    stet build
    export STAFF_TOKENS=ann:change-this-staff-token PLAYBACK_TOKENS=deck:change-this-playback-token
    tmp/main --listen 127.0.0.1:7400 --zone America/New_York --data data

Each variable holds `name:token` pairs, separated by commas. Use random tokens, and a private network, since nothing is encrypted. Contracts' dates and hours are in the `--zone`, which can't change once there's a contract. All history is kept, in memory as well as in the data folder.

Staff queue three contracts:

    > AUTH staff change-this-staff-token
    OK
    > QUEUE trucks ford cars 30 1 2035-03-01 2035-03-07 18:00-23:00 1h
    OK
    > QUEUE vans fiat cars 30 1 2035-03-01 2035-03-07 18:00-23:00 1h
    OK
    > QUEUE cola coke soda 15 1 2035-03-01 2035-03-31 00:00-24:00 0s
    OK

A game then runs over a break. The next is too late at night for the cars, so they wait a day:

    > AUTH playback change-this-playback-token
    OK
    > BREAK thu-1 2035-03-01T22:45:00-05:00 90
    OK 3
    trucks/1 30 ford cars
    cola/1 15 coke soda
    vans/1 30 fiat cars
    > REPORT thu-1 trucks/1 0
    OK missed
    > REPORT thu-1 cola/1 0
    OK missed
    > REPORT thu-1 vans/1 0
    OK missed
    > BREAK thu-2 2035-03-01T23:20:00-05:00 90
    OK 1
    cola/1 15 coke soda
    > BREAK fri-1 2035-03-02T18:10:00-05:00 90
    OK 1
    trucks/1 30 ford cars
    > CONTRACT vans
    OK waiting=1 sent=0 held=0 aired=0 unplaced=0 canceled=0

## The protocol
A request is a line of words, and the first must be `AUTH staff|playback token`. The reply is `OK …` or `ERR code explanation` (src/refusal.stet has them all). A listing is `OK n` and then n lines.

| Who | Request | What it does |
|-|-|-|
| staff | `QUEUE contract advertiser category seconds count first-day last-day hours spacing` | Queues the spots `contract/1` to `contract/count`. Hours can be several windows, as in `06:00-09:00,22:00-02:00` |
| staff | `CANCEL contract` | Sends no more of its spots |
| staff | `REVIEW break spot seconds` | Decides how long a held spot aired |
| playback | `BREAK break start seconds` | Lists `spot seconds advertiser category` in playing order. Call before the break starts, with a new name for each break |
| playback | `REPORT break spot seconds` | Says how long a spot aired. The reply is `aired`, `clipped` or `missed` |
| both | `HELD [after-spot]` | Lists `spot break start` for spots with no report 15 minutes after their break's end |
| both | `UNPLACED [after-spot]` | Lists `spot advertiser last-day attempts` for spots still owed after their campaign |
| both | `CONTRACT contract` | Counts its spots by status |
| both | `SPOT spot` | Lists each break that it was sent to, and what came of it |

`HELD` and `UNPLACED` give 1,000 lines at a time. Pass the last spot to get the next page.

A change is on disk before its `OK`. After `ERR unconfirmed` or no reply, send the same line again, which never does anything twice.

Names have up to 64 of `a-z`, `0-9`, `.`, `-` and `_`. A spot or a break lasts up to 3,600 seconds, a break has up to 100 spots and a contract up to 10,000, and up to 10,000 campaigns can be running or to come.

## What's proved
- A break's list never runs over its length, and never has competing advertisers side by side.
- Each spot that's chosen for a break, make-good or not, has its contract's length, advertiser and category. Each local minute of the break is within the contract's dates and hours, and the break keeps its spacing from the other airings that were found. Reading the contract, converting to local time and finding those airings are only tested.
- A spot that's offered to a break is left out only if there's nowhere to add it to the finished list. Which spots are offered is only tested.
- A recorded outcome never changes, and a review changes nothing unless the spot is held.

## What's checked as it runs
- Each time a spot is sent, it's checked to be new, or known to have fallen short in an earlier break. Given that check, it's proved that no spot's history has a replacement for an unreported or a full airing.
- Nothing is saved that would change a contract's terms, its time zone or a list that's been sent, or remove a spot.

## What's only tested
Everything else, including the order of urgency, when a spot becomes held, the listings, sign-in, clients that act at once, and that confirmed changes survive crashes and disk faults. src/audit.tests checks the scheduling rules over random days of traffic, and test/run.py runs the built server with the largest contract and the hardest break.
