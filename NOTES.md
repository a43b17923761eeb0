# Notes

## Open questions about the spec
None.

## Rules that must always hold
1. A discovery has dots from three different nights that fit one path within tolerance, and they
   are all one real asteroid.
2. One dot never supports two confirmed objects.
3. The earlier complete claim to an object keeps the credit, for good.
4. If my dots really are one asteroid, I'm never told that they don't fit, and the search area
   never misses it.
5. Nobody gets extra pointings, sees a night's dots before it ends, changes their pointings
   afterward, or links a dot that they weren't shown. Nobody but the organizer ends a night before
   its timer is due or, with no timer, before it has been open for 72 hours.
6. No player can see the seed, what a dot really is, or another player's pointings and unconfirmed
   links. That secrecy of the seed and the dots is promised only where the seed wasn't chosen. A
   practice sky's seed is never sent either, but it may be worked out, and the whole sky with it.
7. After the season, refuted claims never stop my claims for more than 24 hours from the last of
   them.
8. Guessing doesn't pay. A player has at most three claims refuted in one sky between one night's end
   and the next, and after the season, in any 24 hours. Withdrawing or sweeping a refuted link gives
   no try back. Whether either limit refuses a link, and what the refusal says, never depend on what
   its dots really are.
9. A star is never marked `transient`.
10. If my link really is one asteroid, its `matches` never miss a dot of that asteroid that I was
    shown, on another night that isn't too vague. If the asteroid is in the catalog, `could_be` has
    it.
11. A blink and a link's matches are only advice. They depend only on my own exposures, my link and
    the public catalog, and they save nothing, count toward no limit and change no verdict.
12. A sweep never removes a `discovered` or `already_known` link, a candidate that one pointing could
    still follow up tonight, or a link of another player or another sky.
13. Neither a sweep nor a withdrawal changes the catalog or the scores.

## Other rules
- The first night opens when the sky is seeded, and each other when the one before it really ended.
  So an outage ends at most one timed night.
- A night that's past the season's last never ends, so asking for its exposures or its blink always
  gets `night_not_ended`.
- An object makes one dot a night. Every pointing that catches it gets that same dot, with the same
  id, whoever made the pointing.
- Cloud comes in patches of 1,000 units square, which are the same for everyone and new each night. A
  pointing has the cloud of the patch at its center.
- "Earlier" is the order in which complete claims were saved. A candidate reserves nothing. Nor does
  a claim that a limit refuses, so a rival may get the credit in the meantime.
- Nothing is forfeited when a search is too vague, and a player who finds the object anyway may still
  claim it. On a much later night the search may stop being too vague, if only a narrow strip of the
  places where its dot could be is in the sky. A sweep on that night leaves its candidate.
- A refuted link shows no `search`, but its matches leave out the nights on which it would be too
  vague, as for any other link.
- The catalog shows every member a discovery's dots and path. Later dots of the same object don't
  update them, and a link's `could_be` goes by just those dots.
- Of players with equally many discoveries, the one who reached that count first is ranked higher.
- A claim that was refuted after the season is one of a player's 2,000 links only for its 24 hours, or
  in time such claims would fill the list and break rule 7.
- A link that both limits refuse gets `too_many_links`.
- A blink's `?mark=` may name a mark twice. A bad list gets its 400 before the sky or the night is
  looked at, as any bad query does.
- "White space" in a new sky's name is Unicode's White_Space. Zero-width characters such as U+200B
  aren't among those, so a name that has only them is kept.
