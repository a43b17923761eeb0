# Reviews

## 2027-01-08, at 7f064d2
**No bug found.**

### What I tried
All of this was on the built server, but for the clock's steps, which were in a simulation.
- 39 random games of three players and 3 to 100 nights, against a separate model of fits, searches,
  blinks, matches, the limit on guesses, sweeps, withdrawals, paging, the catalog and the scores. They
  had 26,000 proposals and 65 kills, and the model agreed throughout. It didn't know the hidden sky,
  so it took the server's word for which claims were real.
- Odd names, seeds, dot ids, queries and bodies, a rival's cursor and idempotency key, and a token
  after logout.
- Eight players claiming one asteroid at once (one was credited), ten ends of one night (one ended),
  and eight callers guessing and sweeping at once, in and after the season (three verdicts each time).
  The pause outlasts a restart.
- A kill during writes, a timed sky through an outage, a sweep of a game saved by the build before
  sweeping, and a data folder reached through a link. Nothing acknowledged was lost. A second server
  on the same folder, a journal cut in half or emptied, and the older build on newer data don't start.
- The fullest sky, and 2,000 links of two dots or of about 40. No blink, list of matches or sweep took
  a second, even with 20 blinks at once.

### Gaps for the owner to decide
README.md or NOTES.md allows each of these, but each could hurt a player. The dots are from seed 2027
with the default settings, and pointings at (2500, 2500) on nights 1 to 3.
1. **An organizer who plays can shut everyone else out.** Olga made a sky with no seed and five nights
   of a day each. She pointed and ended each night at once, and made two discoveries. Ann's first
   pointing got `season_over`. Each night that Olga ends also renews her own three guesses. Should an
   organizer who plays be able to end a timed night early?
2. **A second account gets round the limits.** While Ann's claims were paused, another account with
   the same pointings claimed 10128, 20044, 30955 and was credited. Anyone may join, even as `аnn`
   with a Cyrillic first letter, beside `ann`. Is trust still enough?
3. **A short seed can be found with the API alone.** Seeding skies with 0, 1, 2 and so on from a
   second account, and comparing one night's exposures, found seed 42 in 0.2 s. Is calling the sky
   `practice` enough of a warning?
4. **A sweep removes a candidate that's ready to be completed.** On night 8, the one match of
   10128, 20044 was 30955, and a sweep removed the link, as the ticket asks. The three dots still made
   a discovery, but the reply gives only a count, so the player has to find them again. Should a sweep
   keep such a candidate, or say what it removed?
5. **A full list refuses a discovery that wouldn't lengthen it.** With 2,000 links, one of them
   10128, 20044, the claim 10128, 20044, 30955 got `too_many_links`, though it would have replaced that
   candidate. A rival could take the credit while the player makes room. Should it be let through?
6. **Correcting a fast clock lengthens a pause.** After the season, I had three claims refuted and set
   the clock back a week. The player was told to wait eight days, and nobody can lift that.
7. **The 100 skies are for life.** A member's 101st gets `too_many_skies`, even if some are over, and
   none can be deleted. Should finished skies count?

## 2027-01-08, second review, at 4be733e
**No bug found.** Gap 8 comes closest to one.

### What I tried
I looked where the review above didn't. All of this was on the built server, but for the full disk,
the power cut and the clock's steps, which were in a simulation.
- The hidden sky, against a separate model of a seed's asteroids and stars. Ten players played seven
  skies, with the extreme seeds and settings. The model agreed with all 32,000 exposures and 10,000
  verdicts, and each of the 2,647 asteroids that were claimed was credited once. Their searches held
  their true places, even on nights 1 and 100.
- 200 blinks, lists of matches or claims of 99 dots at once in the fullest sky, and 50 sweeps at once.
  None failed or held up a rival or the timer. The slowest of the 200 blinks took seven seconds.
- 2,000 skies with nights of one second, through a frozen process and a clean restart. The freeze cost
  each just one night. A full disk holds a timed night open, and the timer goes on afterward.
- Memory filled with 85,000 links, and then a kill, a restart and sweeps. Writes that didn't fit got
  507, and none that was acknowledged was lost. A sweep also outlasts a power cut.
- Changed bytes and short cuts in the data files, and the folder deleted, moved or replaced while in
  use (gaps 11 and 12).
- How long a paused player's refusal takes. Over 6,000 calls, I couldn't tell a star from an asteroid.
- README.md's example as it's written, and names that differ only by case or by unseen characters.

### More gaps for the owner to decide
The dots are from seed 2027 with the default settings.

8. **Near the sky's edge, a sweep can take a candidate that one pointing could follow up.** Point at
   (4171, 45) on night 8 and at (4447, 71) on night 12, and link 80650, 120742. Its search for night
   19 has `y` from -287 to 520, so it's `too_vague`, and a sweep removed it. But no path that fits can
   leave a dot at `y` 0 to 20, so a pointing at (4761, 270) covers every place in the sky where one
   could be. That caught 190815, which made a discovery, though `matches` didn't list it. This follows
   the ticket's and README.md's definitions, but not the plain words of rule 12. It's rare: 16 of
   47,853 vague searches for two dots of one asteroid were like this. Should vagueness go by just the
   places that a dot could be?
9. **An absent organizer stops an untimed sky for good.** Ann had three claims refuted on night 4, and
   Olga never came back. A year later Ann's real claim still got `too_many_refuted`, and she couldn't
   end the night. A forgotten password is enough, since a token lasts only 30 days, which README.md
   doesn't say, and no route resets a password. Nor does a sky show who its organizer is. Should
   someone else be able to move it on?
10. **A sky that's played again has its answers in the first one's catalog.** Cy had never played. Cy
    read a discovery's dots there, pointed at them in a new sky with the same seed, and was credited.
    Should README.md warn of that, where it offers a seed as the way to play again?
11. **After a kill, damage to the journal's end undoes a discovery.** With a byte of the last write
    changed, or the last few writes cut short, the server started without them, and said so only in its
    log. Cut exactly before the discovery, it said nothing. After a clean stop, it refuses that cut.
    Should README.md say how to take a backup, and to stop the server cleanly before copying its data?
12. **`/healthz` gets 200 while nothing can be saved,** as when the disk is full, or the data folder has
    been moved or deleted. When I swapped the folder for a copy, a claim sent at once was still
    acknowledged, and was saved only in the old folder. One sent 1.5 seconds after got 503. Should the
    health check fail while writes do?
