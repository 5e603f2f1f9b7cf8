# Notes

## Open questions
SPEC.md is a short brief. These are the guesses that its owner is likeliest to want changed.
- **Who knows when the breaks are?** The playback system does, since live programs move them. It gives a break's start and length as it calls for the list, and the server fills the break then. So staff can't see ahead of time which break a make-good will get.
- **What if a break moves after its list was sent?** A report says how long a spot aired, and not when. So playback has to report each spot as missed, and call for a new break. If it plays the old list at another time, the server can't keep the hours or the spacing.
- **Who competes?** Two different advertisers in the same product category.
- **What does spacing keep apart?** The spots of one contract, and not all of an advertiser's.
- **How short is clipped?** By a second or more. The whole spot is then owed again.
- **What if a report comes after a review, and disagrees?** The review stands, since a make-good may have gone out already, and the report is refused.

## Rules that must always hold
1. A break never runs over its length.
2. Competing advertisers are never side by side.
3. Every spot, make-good or not, goes out within its contract's dates and hours, and keeps its spacing.
4. A spot with no airing report is never replaced until someone has reviewed it, and one that aired in full is never sent again.
5. A missed or clipped spot goes into a later break if there's one that can take it.
6. No spot is lost. One that's still owed when its campaign ends is listed, and whatever the server has confirmed survives a crash.
