# Notes

## Open questions about the spec
- **Does a random seed have to withstand a determined cheat?** Here it has 63 bits, which are too
  many to try, but the library says never to use this generator for secrets. New skies could get a
  cryptographic one, if the old one were kept for the games that are under way.
- **Who may have an account?** Here anyone who can reach the server may have as many as they like,
  and each has its own pointings and three refuted claims a night. So 25 of them see all of a default
  sky, and an organizer who chose the seed can play under another name. A name can also look like
  someone else's, by using another alphabet. The alternative is to join by invitation.
- **How much may one member store?** Here the limit on links is for each sky, and a member can play
  in any number of skies. So one member can fill the server's memory, by about 3 MB a sky, and new
  links and sign-ups are then refused. A limit on the total would in time stop an honest player,
  unless finished skies were deleted, and wouldn't help while accounts are free.
- **Is a fit enough for a discovery?** The spec says what a discovery *needs*. But a fixed star fits
  a path, and so do three specks that happen to line up. Here a claim that fits is also checked
  against the seeded sky, and is refuted unless all its dots are one asteroid. So that guessing
  doesn't pay, three refuted claims stop a player's claims until the next night, or for up to
  24 hours once the season is over. Even a true claim is then refused, so a rival's later one gets the credit.
- **What happens when a prediction grows too vague?** Here nothing is forfeited. The search area
  outgrows a pointing and is marked so, but a player who finds the object anyway may still claim it.
- **Who ends a night?** Here the organizer does, or a timer that they set.
- **Who may organize, and who may play?** Here any member may do both, in any sky, except that an
  organizer who chose a sky's seed can't play in it.

## Rules that must always hold
1. A discovery has dots from three different nights that fit one path within tolerance, and they
   are all one real asteroid.
2. One dot never supports two confirmed objects.
3. The earlier complete claim to an object keeps the credit, for good.
4. If my dots really are one asteroid, I'm never told that they don't fit, and the search area
   never misses it.
5. Nobody gets extra pointings, sees a night's dots before it ends, changes their pointings
   afterward, or links a dot that they weren't shown. Only the organizer ends a night early.
6. No player can see the seed, what a dot really is, or another player's pointings and unconfirmed
   links. That secrecy of the seed and the dots is promised only where the seed wasn't chosen. A
   practice sky's seed is never sent either, but it may be worked out, and the whole sky with it.
7. After the season, refuted claims never stop my claims for more than 24 hours from the last of
   them.
8. Guessing doesn't pay. A player has at most three claims refuted in one sky between one night's end
   and the next, and after the season, in any 24 hours. A refusal tells them nothing about the dots.

## Other rules
- An object makes one dot a night. Every pointing that catches it gets that same dot, with the same
  id, whoever made the pointing.
- Cloud comes in patches of 1,000 units square, which are the same for everyone and new each night. A
  pointing has the cloud of the patch at its center.
- "Earlier" is the order in which complete claims were saved. A candidate reserves nothing.
- Proposing the same dots again returns the link that the player already has, with 200, and costs
  nothing.
- A confirmed link replaces those of its player's candidates whose dots it includes.
- A discovery's dots and path are public. Later dots of the same object don't update them.
- The 24 hours of a refuted claim go by the server's clock. If that's set back, a claim that's now
  dated in the future still counts, until 24 hours after its `proposed_at`.
- A night that's past the season's last never ends, so asking for its exposures always gets
  `night_not_ended`.
- A timed night starts when the one before it really ended. So an outage ends at most one night, and
  a clock that's set back makes one longer.
- Of players with equally many discoveries, the one who reached that count first is ranked higher.
- A member may seed 100 skies, and keep 2,000 links in each sky that they play in. A claim that was
  refuted after the season is one of those only for its 24 hours, or in time such claims would fill
  the list and break rule 7. Skies and accounts can't be deleted.
