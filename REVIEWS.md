# Reviews
The owner has since settled every question in the two reviews below. README.md and NOTES.md have today's rules.

## 2027-01-08, at cec8700 (after MOVE)
**No bug found.**

### What I tried
- 724,000 random requests against a separate model of README.md and NOTES.md, with every command and listing. They ran through the parser, commands and queries with a set clock, in nine zones, across clock changes (some at midnight), a leap day and a new year. Every reply matched. A first run differed in Havana in March 2027, where the built-in zone data (2026f) and the model's older copy disagree, so I moved those cases to 2028.
- The built server on its real clock: a moved break, the second at which its spots are held, a review, and midnight at a campaign's end, with restarts between. `UNPLACED` paged through 10,005 spots, each once.
- Eight callers making, moving and taking back lists at once, through 15 kills, resending what got no reply. All 3,612 attempts on record matched the replies.
- Strangers, the other role's token and commands, a half-sent line, and odd names, hours, times, numbers and spacings up to 20,000 years.
- A data file that was cut short, emptied, altered or removed, a folder replaced while in use, and a second server through a link. Each was refused or logged, or lost nothing. A file that's cut short after a kill opens without its lost changes, and only the log says so.
- Folders saved by two earlier builds (1ccd9bf and 54d69ec). They open, and their breaks move.
- Three million spots in 300 contracts: the slowest of 600 full breaks took 0.06 s, and a restart 5 s. Also 100 spots that were each taken back over 600 times.

### For the owner to decide
README.md or NOTES.md names each of these, so none counts as a bug. I saw each one happen. Those likeliest to hurt come first.

1. **A move past a contract's hours is refused, even if that contract is canceled.** With a in `18:00-23:00` and b in all hours, both in break x at 22:55, `MOVE x` to 23:05 gets `ERR outside_terms`, and still does after `CANCEL a`. Playback has to take the list back, so b/1's history shows the false miss that the ticket set out to end. The ticket doesn't list this refusal, but the spec's rule on hours calls for it. Should it stay, and should a canceled contract count?
2. **A resent move can undo a later one.** Moves of x to 20:10, 20:20 and 20:10 again leave it at 20:10. If the third was only a retry, playback plays at 20:20 while the server keeps hours, spacing and gaps for 20:10. NOTES.md says that the last move wins, but its rule 8, and README.md's "never does anything twice", don't give that exception. Should MOVE name the start that it's moving from?
3. **A spot that's always a second short airs without end.** A 2-second spot, reported as 1 second each time, went into five breaks running, and its contract's other spot never went. A 29-second file on a 30-second contract would do the same all campaign, and every spot would end up unplaced. `BEHIND` counts it as one make-good. Should there be a tolerance, or a limit on attempts?
4. **A canceled spot still goes out, and a canceled debt disappears.** After `CANCEL`, a repeated `BREAK` still lists the contract's spot, and staff can't take it back. A missed spot leaves `BEHIND` and is never listed as unplaced, and nothing records who canceled. Should staff be able to pull a spot, and see what a canceled contract was owed?
5. **A list is given again after its break is over.** With no reports in, repeating `BREAK` after the break's end gave `OK` and the list. Played then, it could be outside its contracts' hours. Should that be refused?

These were settled as built in earlier tickets, and still behave that way:
- Once Ford, Coke, Fiat has started, `REPORT x coke/1 0` is accepted with no warning that the rivals now meet.
- A wrong outcome can't be corrected. A 30-second spot was accepted as aired 0.1 s into its break. After a review said 0, playback's late report of a full airing got `ERR settled`, so that spot is owed again.
- Ford, Coke, Ford leaves Fiat out of a break with 90 seconds to spare.
- Two contracts of one advertiser play back to back, though each has a spacing of an hour.
- `QUEUE` accepts 100 spots an hour apart in one five-hour evening.

One small thing that the documents don't name: a start may have a fraction of a second, which `SPOT` leaves out. After a move to 20:10:00.5, it shows 20:10:00, and repeating `BREAK` with that gets `ERR exists`.

## 2027-01-08, at 8b3ad4a (a second look, where the first didn't go)
**No bug found.** The code is the same as above.

### What I tried
- Batches of requests sent at once, ending in an overlong, blank, unknown or half-sent line, or cut off by SIGTERM. Each saved change got its reply, in order. Also CR LF, odd staff names, a leap second, and starts and spacings with microseconds over a restart.
- Writes that fail in the built server, and then work again. It answered `ERR unconfirmed`, showed nothing that wasn't saved, and recovered by itself. Also memory running out (5, below).
- 25 kills while large contracts were being queued, and six copies of the folder taken while in use. No confirmed contract was lost or partly saved.
- Going back to two earlier builds (1ccd9bf and 54d69ec) after a move, and then forward again, with both clean stops and kills. Nothing was lost. The older refuses the folder once a contract has options, and opened it when the new contract had none.
- Nearly the most that the limits allow: 94 million spots in 9,425 contracts. They took 4 GB, a full break took 0.09 s, and a restart after a kill 72 s.
- 2,000 silent strangers, with 20 staff connections that each sent 5,000 `BEHIND`s and read no reply. Playback still signed in and got its list, in 2.4 s at worst.

These ran in a scratch copy that takes the time from each request, with the real store. Its save-time check on rivals was off, since that reads the real clock. The command's own check was on.
- A year of traffic, with 12 restarts: 1,511 contracts, 26,352 breaks, 5,335 tries at a move and 40,290 attempts. Checked from the replies alone, no list broke a length, rival, hours, weekday, spacing, daily or pace rule. `HELD` was right each night, and `UNPLACED` ended with just the spots that never aired in full.
- One spot clipped 17,000 times, under `daily=100`. A break still took under 0.1 s.
- A clock that jumps ten months ahead and comes back, and one that steps back an hour after a report. Neither left a wrong record.

### For the owner to decide
The five questions above are still open. These are new. README.md or NOTES.md gives the rule behind each, so none counts as a bug, and I saw each one in the built server. Those likeliest to hurt come first.

1. **A retry after a cut break can put rivals one second apart.** Break x lists Ford, Coke, Fiat. Ford airs, and the other two are reported as 0. A new break that starts a second after Ford ends is accepted, and lists Fiat and then Coke, though Coke first would have kept the rivals apart. Two ordinary breaks a second apart do the same. Is a second enough, or should a list avoid opening with a rival of the spot that has just aired?
2. **When a game delays several breaks, the order of the moves matters.** With a spacing of `15m`, a/1 is in x at 20:00 and a/2 in y at 20:20. Moving x to 20:10 gets `ERR outside_terms`, which says "take the spots back instead", and doing so records a false miss. Moving y to 20:30 first lets both moves through. Should README.md tell playback to move the last break first, or the refusal say which term is in the way?
3. **Hours that run past midnight don't count as one night.** With `22:00-02:00` and `days=fri`, a spot goes out at 00:30 on Thursday night, and not at 00:30 on Friday night. With `daily=1`, spots go out at both 23:50 and 00:10. Do contracts mean calendar days, or a broadcast day that ends in the early morning?
4. **A spot that runs a second long can't be reported as it aired.** A report of 3 for a 2-second spot gets `ERR bad_seconds`, as does `2.0`. Unless playback then sends the contract's length, a spot that aired in full is left to be held. Should a longer report count as aired?
5. **Once memory is full, no new break gets a list.** With `STET_MEMORY=128M`, that took 2.5 million spots. `BREAK` and `QUEUE` then get `ERR unconfirmed`, which says to send it again, and only the log says why. No command removes history, and `CANCEL` didn't help. It's a long way off, since the year above took about 15 MB. Should it have an error of its own?
