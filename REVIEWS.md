# Reviews

## 2027-01-08, at 7f064d2
**No bug found.**

### What I tried
All of this was on the built server, but for the clock's steps, which were in a simulation.
- 39 random games of three players and 3 to 100 nights, against a separate model of fits, searches,
  blinks, matches, the limit on guesses, sweeps, withdrawals, paging, the catalog and the scores. They
  had 26,000 proposals and 65 kills, and the model agreed throughout. It didn't know the hidden sky,
  so it took the server's word for which claims were real.
- Odd names, seeds, dot ids, queries and bodies, a rival's cursor and idempotency key, and a token
  after logout.
- Eight players claiming one asteroid at once (one was credited), ten ends of one night (one ended),
  and eight callers guessing and sweeping at once, in and after the season (three verdicts each time).
  The pause outlasts a restart.
- A kill during writes, a timed sky through an outage, a sweep of a game saved by the build before
  sweeping, and a data folder reached through a link. Nothing acknowledged was lost. A second server
  on the same folder, a journal cut in half or emptied, and the older build on newer data don't start.
- The fullest sky, and 2,000 links of two dots or of about 40. No blink, list of matches or sweep took
  a second, even with 20 blinks at once.

### Gaps for the owner to decide
README.md or NOTES.md allows each of these, but each could hurt a player. The dots are from seed 2027
with the default settings, and pointings at (2500, 2500) on nights 1 to 3.
1. **An organizer who plays can shut everyone else out.** Olga made a sky with no seed and five nights
   of a day each. She pointed and ended each night at once, and made two discoveries. Ann's first
   pointing got `season_over`. Each night that Olga ends also renews her own three guesses. Should an
   organizer who plays be able to end a timed night early?
2. **A second account gets round the limits.** While Ann's claims were paused, another account with
   the same pointings claimed 10128, 20044, 30955 and was credited. Anyone may join, even as `аnn`
   with a Cyrillic first letter, beside `ann`. Is trust still enough?
3. **A short seed can be found with the API alone.** Seeding skies with 0, 1, 2 and so on from a
   second account, and comparing one night's exposures, found seed 42 in 0.2 s. Is calling the sky
   `practice` enough of a warning?
4. **A sweep removes a candidate that's ready to be completed.** On night 8, the one match of
   10128, 20044 was 30955, and a sweep removed the link, as the ticket asks. The three dots still made
   a discovery, but the reply gives only a count, so the player has to find them again. Should a sweep
   keep such a candidate, or say what it removed?
5. **A full list refuses a discovery that wouldn't lengthen it.** With 2,000 links, one of them
   10128, 20044, the claim 10128, 20044, 30955 got `too_many_links`, though it would have replaced that
   candidate. A rival could take the credit while the player makes room. Should it be let through?
6. **Correcting a fast clock lengthens a pause.** After the season, I had three claims refuted and set
   the clock back a week. The player was told to wait eight days, and nobody can lift that.
7. **The 100 skies are for life.** A member's 101st gets `too_many_skies`, even if some are over, and
   none can be deleted. Should finished skies count?
