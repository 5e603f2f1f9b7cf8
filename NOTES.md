# Notes

## Open questions
SPEC.md is a short brief. These are the guesses that its owner is likeliest to want changed.
- **Who knows when the breaks are?** The playback system does, since live programs move them. It gives a break's start and length as it calls for the list, and the server fills the break then. So staff can't see ahead of time which break a make-good will get.
- **What if a break moves after its list was sent?** A report says how long a spot aired, and not when. So playback has to report each spot as missed, and call for a new break. If it plays the old list at another time, the server can't keep the hours or the spacing.
- **What if playback drops just one spot?** That may be the one between two rivals. Before the break starts, the server refuses to take it back until one of them has been. After that, it can only record what happened, so playback has to drop a rival too.
- **Who competes?** Two different advertisers in the same product category.
- **What does spacing keep apart?** The spots of one contract, and not all of an advertiser's.
- **How short is clipped?** By a second or more. The whole spot is then owed again.
- **What if a report comes after a review, and disagrees?** The review stands, since a make-good may have gone out already, and the report is refused. That's so even if none has, when the report could overrule it.
- **What if a report or a review is wrong?** It's final, so a mistaken "aired" costs the advertiser its make-good. Staff could be given a way to correct one.
- **Should a report wait until the spot can have finished?** It's accepted from the break's start, even if it says that 30 seconds aired. Refusing it would catch a faulty playback system, but also one whose clock is a little ahead.
- **How far apart must two breaks be for their rivals not to be side by side?** One second. A longer gap would refuse more breaks.
- **Should a list be rearranged to fit in another spot?** It isn't. Ford, Coke, Ford has no place for Fiat, even if Fiat's is a make-good and there's time to spare. Ford, Ford, Coke, Fiat would fit, but would play one advertiser twice running, and move a more urgent spot back.
- **Should a short token be refused?** The server only warns as it starts. Guesses from a private network aren't slowed down, so a four-digit token falls in under a second.
- **How long is history kept?** For ever, in memory, at about 40 MB for a million unsent spots. Old campaigns could be archived.

## Rules that must always hold
1. A break never runs over its length.
2. Competing advertisers are never side by side.
3. Every spot, make-good or not, goes out within its contract's dates and hours, and keeps its spacing.
4. A spot with no airing report is never replaced until someone has reviewed it, and one that aired in full is never sent again.
5. A missed or clipped spot goes into a later break if there's one whose list has a place for it.
6. No spot is lost. One that's still owed when its campaign ends is listed, and whatever the server has confirmed survives a crash.

## Other rules
- The campaign that ends soonest goes first, then a make-good before a first attempt, then the contract that was queued first. A break is filled in that order, and not to leave the fewest seconds unused.
- A break has at most one spot of each contract, and a contract's make-goods go before its unsent spots. The one that was missed earliest goes first.
- Spots go out as early as they can. Only the spacing spreads them over a campaign.
- The whole break has to be within a contract's dates and hours. A campaign ends at midnight, even in a window that runs past it.
- Spacing runs from the end of one break to the start of the next. Clipped, held and not yet reported spots count, and wholly missed ones don't.
- A break is refused if it overlaps another that has spots, or is less than a second from it. Once all of those have outcomes, the time after the last that aired is free again.
- Before a break starts, playback can only report 0 seconds, which takes the spot back. It can then go in any break that hasn't started, even one before the break that it was taken from. A whole list can always be taken back in playing order.
- A report of more than the spot's length is refused. A late report settles a held spot without a review.
- Calling for a break again gives the same list, until one of its spots has an outcome. Then it's refused.
- A canceled contract's spots aren't listed as unplaced. Those already sent still need reports, and its name can't be used again. A contract can't be queued or canceled after its campaign.
- A failed sign-in, an unknown command or a line over 1,024 bytes closes the connection. So do two silent hours, or 30 seconds before sign-in.
