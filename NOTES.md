# Notes

## Rules that must always hold
1. A break never runs over its length.
2. Competing advertisers are never side by side. No new or moved list has a rival in a close break, unless that rival was wholly missed.
3. Every spot, make-good or not, keeps its contract's terms. It goes out on a permitted day and within the hours, keeps the spacing and the daily limit and, if it's paced, doesn't go before its due day.
4. A spot with no airing report is never replaced until someone has reviewed it.
5. A spot is never sent again once it has aired in full, or is on record as clipped three times or more, by reports or reviews.
6. A spot that rules 2 to 5 allow is never passed over while a list that's being made has a place for it, and one that they hold back holds up no other. So a missed or clipped spot goes into a later break if there's such a one.
7. No spot is lost. One that's owed, even if its terms or its three clips hold it back, is waiting until its campaign ends, and is then listed as unplaced. Whatever the server has confirmed survives a crash.
8. A move never adds an attempt to a spot, or changes a list's spots or their order. Sending a confirmed move again changes nothing, even after later moves or a crash.

## Other rules
### Contracts
- A campaign ends at midnight after its last date, permitted or not, even in a window that runs past it.
- Spacing keeps apart the spots of one contract, and not all of an advertiser's. It runs from the end of one break to the start of the next.
- An attempt counts toward the daily limit of the day that its break starts.
- Spots go out as early as their terms allow. A late spot stays due, so a paced campaign catches up.
- A QUEUE is refused for a bad word first, then with `cannot_fit`, and only then with `exists` or `ended`.
- A QUEUE can be repeated with its options and weekdays in any order, but not with other terms. Naming all seven weekdays is the same as naming none, as `60m` is the same spacing as `1h`.
- `cannot_fit` counts all of a contract's permitted days, even past ones, and doesn't look at its hours or spacing. So a contract that's queued late can be accepted with more spots than can still air. Due days count from its first date too, so it starts out in `BEHIND`.
- A canceled contract's spots aren't listed as unplaced. Those already sent stay in their lists and still need reports, and its name can't be used again. A contract can't be queued or canceled after its campaign.

### Breaks
- The server fills a break when playback calls for it. So staff can't see ahead of time which break a make-good will get.
- The contract with the least time left goes first, then a make-good before a first attempt, then the contract that was queued first. Its time left is its permitted days from the day that the break starts, that day included, times the minutes a day in its hours. Overlapping windows count once.
- A break is filled in that order, and not to leave the fewest seconds unused.
- Of a contract's make-goods, the one that was missed or clipped earliest goes first.
- Once all of a break's spots have outcomes, the time after the last that aired is free again.
- A rival in a close break counts even if its contract is canceled.
- A start hasn't passed at that very instant, for BREAK or for MOVE.
- Calling for a break again gives the same list, even after its time, until one of its spots has an outcome. Then it's refused.
- A list from an earlier build may have a spot that was already clipped three times. It keeps that spot when it's called for again or moved, since neither is a new attempt. It may also have a rival in a close break, and can then only move to a time that has none.

### Moves
- A moved break's old time isn't shown in any history, and doesn't count toward an overlap, a spacing or a daily limit.
- A move is refused with `missing`, and then with `reported` if any spot has an outcome. Next, one to the start that the break already has gives the list, even after that time. Any other is refused with `superseded`, `started`, `overlap` or `outside_terms`, in that order.
- A move that was refused or never saved leaves no record. So if it's sent again after a later one, it's a new move. So is one to a start that the break left under a build that didn't record them.

### Reports
- Before a break starts, playback can only report 0 seconds. A spot that's taken back in this way can go in any break that hasn't started, even one before the break that it was taken from. A whole list can always be taken back in playing order.
- Any report is accepted from the break's start, even if the spot can't have finished. From then on the server only records what happened, so if playback drops the spot between two rivals, it has to drop a rival too.
- A spot is clipped if it's short by a second or more, and the whole spot is then owed again. A report of more than the spot's length is refused.
- An outcome is final, even if it's wrong. A late report settles a held spot without a review, but one that disagrees with a review is refused.

### Listings
- `BEHIND` begins after the given contract's place in its order, even if that one is canceled, has ended or isn't behind. An unknown one gets `ERR missing`.

### Connections
- A short token only draws a warning as the server starts.
- A failed sign-in, an unknown command or a line over 1,024 bytes closes the connection. So do two silent hours, or 30 seconds before sign-in.
