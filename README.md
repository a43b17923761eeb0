# Find It Again Tomorrow

This is an observing game for night operators to play during long exposures, served over HTTP. One
member, the *organizer*, seeds a sky with stars, false specks and asteroids. Players compete to
discover the asteroids over a *season* of game nights.

Each night, a player chooses a few places to point the telescope at. Once the night has ended, each
of those *pointings* gives them an *exposure*, which lists the dots that showed through the cloud.
Nothing says what a dot really is. So the player proposes a *link*, which says that some dots from
different nights are one object.

A link of two dots is a *candidate*, and the server predicts where to search for its next dot. That
prediction soon grows too vague to use. A link of three or more dots is a *claim*, and the server
checks it against the real sky. The first true claim to an asteroid is a *discovery*. It goes in the
sky's catalog, and counts toward its player's score.

## A first discovery
Build the server and start it. It listens at http://127.0.0.1:8080, and saves its games in data/.

    stet build
    tmp/main

Run the rest in a second terminal, with curl 7.82 or later. First, Olga and Ann join, and Olga seeds a
sky. She chooses its seed, so you'll get the same dots as this page does. A name can be taken only
once, so use other names if you try this again.

```sh
call() { curl -s -X "$2" "127.0.0.1:8080$3" -H "Authorization: Bearer $1" --json "${4:-}"; echo; }
field() { grep -o "\"$1\":\"[^\"]*" | head -1 | cut -d'"' -f4; }
join() { curl -s 127.0.0.1:8080/join --json "{\"name\":\"$1\",\"password\":\"a long password\"}"; }
olga=$(join olga | field token)
ann=$(join ann | field token)
sky=/skies/$(call $olga POST /skies '{"name":"Spring","seed":2027}' | field id)
```

Ann points at the middle of the sky on two nights, and Olga ends each one. The first exposure has
seven dots, and the second has nine.

```sh
observe() {
  call $ann PUT $sky/nights/$1/pointings "{\"pointings\":[{\"x\":$2,\"y\":$3}]}"
  call $olga POST $sky/nights/$1/end
  call $ann GET $sky/nights/$1/exposures
}

observe 1 2500 2500
observe 2 2500 2500
```

A *blink* compares one night with her others, so that she can leave out the stars.

```sh
call $ann GET "$sky/nights/1/blink?mark=transient,unchecked"
call $ann GET "$sky/nights/2/blink?mark=transient,unchecked"
```

Of the dots that are left, 10128 and 20044 are equally bright, and about as far apart as an asteroid
moves in a night. She links them, and gets a `candidate` whose search has
`"aim":{"x":2435,"y":2353}`.

```sh
link=$sky/links/$(call $ann POST $sky/links '{"dots":[10128,20044]}' | field id)
call $ann GET $link
```

She points there on night 3, and asks which of her dots could extend the link. The one match is dot
30955, so she claims all three.

```sh
observe 3 2435 2353
call $ann GET $link/matches
call $ann POST $sky/links '{"dots":[10128,20044,30955]}'
call $ann GET $sky/scores
```

Her claim has the status `discovered`, and the last line prints:

    {"scores":[{"player":"ann","discoveries":1,"latest_object":1}]}

## The rules of the game
### The sky
- The sky is 5,000 units square, from 0 to 4,999. A pointing covers 250 units each way from its
  center.
- A dot is within 4 units of its object on each axis, and within 0.2 of its magnitude. A larger
  magnitude is fainter.
- Stars stay put, and a speck lasts one night. An asteroid moves 60 to 150 units a night along one
  axis, and drifts and curves along the other. It may enter or leave the sky.
- A path gives each axis as `start + speed·n + curve·n²` on night n, in whole numbers, with a
  `curve` from -5 to 5. So even two dots may fit no path, if they're 18 or more nights apart.
- A pointing's cloud is `clear` (it shows down to magnitude 22), `thin` (21), `thick` (20) or
  `overcast` (nothing).

Any member may seed a sky, and may play in any, including their own. The exception is a *practice*
sky, whose organizer chose its seed and so can't play in it. It's shown with `practice` as `true`,
which can't be set in any other way, and play there is otherwise the same. The seed of any other sky
is random, and no sky's seed is ever sent.

### Nights
You can queue pointings only for tonight, and replace them until it ends. You then get their
exposures. The organizer can end tonight at any time, and if they gave the sky a timer, that ends it
when it's due.

With no timer, no night ends by itself. But once tonight has been open for 72 hours by the server's
clock, any member who asks to end a night is answered as the organizer would be, even if they have
never played in that sky. The next night has its own 72 hours. At any other time they get 403
`not_organizer`, as they always do in a timed sky or after the season.

The season is over when its last night has ended. You can still link and claim the dots that you have.

### Links and claims
You can link only dots that your own exposures showed, with at most one from each night. Dots that fit
no path get 422. Otherwise the link gets the `path` that's closest by least squares (the straightest,
among equals), and one of these statuses:

| Status | Meaning |
|-|-|
| `candidate` | It has two dots. Find a third, and propose all three |
| `discovered` | Its dots are one asteroid, and yours is the first true claim to it |
| `already_known` | Its dots are one asteroid, but an earlier claim has the credit |
| `refuted` | Its dots fit a path, as a star's do, but they aren't one asteroid |

A `discovered` or `already_known` link is *confirmed*. Its `object` is the asteroid's number in the
catalog, and it replaces those of your candidates whose dots it includes.

If you propose the dots of a link that you still have, you get that link back with 200, at no cost.

### Searches
A link's `search` has the `x` and `y` ranges that its next dot has to be in. They may have gaps, and
reach past the sky's edge. So the rest of it goes by the lowest and the highest place in the sky, on
each axis, that's within 4 units of a path that fits:
- Its `aim` is midway between them, rounded down.
- It's `too_vague` if they're more than 500 apart on either axis, so that no one pointing covers them.
  For dots from two nights in a row, away from the edge, that's six nights later.
- If an axis has no such place, `aim` is null, and the search isn't too vague.

### The limit on refuted claims
While three refuted claims count against you in a sky, your claims there are paused, and a new one gets
409 `too_many_refuted`. That never stops a candidate.
- During the season, a refuted claim counts until the next night ends, however long that takes.
- A claim that's refuted after the season counts for 24 hours from its `proposed_at`, and at exactly
  24 hours it stops. The 409's message then says when you can claim again.
- Taking a refuted link off your list gives no try back. Its claim counts for just as long.

### The limit on links
With 2,000 or more links in a sky, a new one gets 409 `too_many_links`, unless it's a claim that
includes both dots of one of your candidates. If that's confirmed, it replaces the candidate. If it's
refuted, you keep both, even past 2,000. The limit on refuted claims still applies.

### Clearing your list
You can withdraw any link but a `discovered` one. **A sweep** withdraws all your dead links in a sky
at once. It needs no body, and is refused just as listing your links is. A link is dead if it's:
- `refuted`, or
- a `candidate` whose search for tonight is `too_vague`, or has no `aim`. Only tonight's search
  matters, even if a later one would reach back into the sky.

Once the season is over there's no tonight, so a sweep leaves every candidate.

The reply has the links that went, newest first, each with its dots' ids in order of night:
`{"removed":1,"links":[{"status":"candidate","dots":[10128,20044]}]}`.

A link that goes either way isn't listed, its id gets 404, and it's no longer one of the 2,000 that
you may keep in a sky. Proposing its dots again makes a new link with a new id, so a refuted one's
dots cost another try, and have to wait while your claims are paused.

### Sifting your dots
A blink and a link's matches are only advice. They save nothing, count toward no limit and aren't
paged, and they work after the season and while your claims are paused. *Your dots* are those that
your own pointings showed in this sky, on nights that have ended. Two dots are *alike* if their
magnitudes differ by 0.4 or less.

**A blink** is refused just as that night's exposures are. Its `dots` has each of your dots of that
night once, brightest first and then by id, with the first `mark` that applies:

| Mark | Meaning |
|-|-|
| `fixed` | One of your dots from another night is alike, and within 8 units on each axis. `twin` is the lowest id of those, and is null for the other marks |
| `transient` | On another night you'd have seen it, had it been a star. One pointing of yours covered the whole square that reaches 8 units each way from it, with a limit at least 0.4 fainter, and that square is wholly in the sky |
| `unchecked` | You can't tell yet |

Earlier and later nights both count, so a mark may change as nights end. `?mark=` takes marks in any
order, with commas between them. An empty list or an unknown mark gets 400.

**A link's matches** are refused just as showing the link is, and are given whatever its status.
- `matches` has each of your dots that's alike with every dot of the link, fits one path together
  with them, and is from a night on which the link has no dot and its search isn't too vague. Each is
  written as in a blink, with its `offset` from the link's `path`, on the axis where that's farther.
  The `fixed` ones come last, and each group is in order of offset and then of id.
- `could_be` has the numbers of the catalog's objects that the link could be, in rising order. An
  object counts if its dots and the link's fit one path together, each of its dots is alike with each
  of the link's, and they have the same dot on any night that they share. Vagueness makes no
  difference here.

## Routes
Each route takes and returns JSON. `POST /join` and `POST /login` take a `name` and a `password`, and
return a bearer `token`, which every route in this table needs. `POST /logout` ends that token, and
`GET /healthz` says that the server is up.

| Route | What it does |
|-|-|
| `POST /skies` | Seeds a sky, with the caller as its organizer |
| `GET /skies`, `GET /skies/:sky` | Shows settings, its `organizer`'s name, whether it's for `practice`, and which night is `tonight` (null once the season is over) |
| `POST /skies/:sky/nights/:night/end` | Ends tonight. Only for the organizer, until a night with no timer has been open for 72 hours |
| `PUT`, `GET /skies/:sky/nights/:night/pointings` | Replaces your `pointings` for tonight, or shows any night's |
| `GET /skies/:sky/nights/:night/exposures` | Shows each pointing's cloud and dots, once the night has ended |
| `GET /skies/:sky/nights/:night/blink` | Marks each of your dots of that night as `fixed`, `transient` or `unchecked`. `?mark=transient,unchecked` keeps only those |
| `POST /skies/:sky/links` | Proposes that the `dots` with these ids, one a night, are one object |
| `GET /skies/:sky/links`, `GET /skies/:sky/links/:link` | Shows your links, with their `search` for tonight. The second also takes `?night=N` |
| `GET /skies/:sky/links/:link/matches` | Shows which of your dots could extend the link, and which confirmed objects it `could_be` |
| `DELETE /skies/:sky/links/:link` | Withdraws a link, with 204. A `discovered` one gets 409 `final` |
| `POST /skies/:sky/sweep` | Withdraws all your dead links in that sky, and says which they were |
| `GET /skies/:sky/discoveries`, `GET /skies/:sky/scores` | Shows the confirmed objects, and who has the most |

The lists of skies, links and discoveries take `?limit=` (up to 200), and `?from=` with the `next` of
the page before. A refusal looks like `{"error":"no_path","message":"…"}`.

`POST /skies` takes these settings:

| A sky's setting | Default | Range |
|-|-|-|
| `name` | required | 1 to 80 characters, not all white space, and with no control character. It's kept as it's sent |
| `seed` | secret and random | Any 64-bit integer. Choosing one lets a sky be played again, but makes it a practice sky, which you can't play in |
| `nights` | 20 | 3 to 100 |
| `night_seconds` | no timer | 1 second to a year |
| `pointings_per_night` | 4 | 1 to 10 |
| `stars` | 600 | 0 to 5,000 |
| `asteroids` | 200 | 1 to 1,000 |
| `specks_per_night` | 200 | 0 to 2,000 |
| `cloud_percent` | 35 | 0 to 100 |

## Running a game
The environment variables `HOST`, `PORT` and `DATA` say where the server listens and where it saves.
Whoever runs it should know these limits.

- **The game rests on trust.** It's for colleagues on a network of their own. Anyone who can reach it
  may join, and there's no limit on a member's total storage. Nothing but trust stops these:
  - An organizer who plays can rush the nights, which shuts others out and renews their own tries.
  - One person can have a second account, with its own pointings and tries.
  - A member can take a name that looks like another's, such as `ann` with a Cyrillic first letter.
  - A stranger can move a stalled sky on, by one night every 72 hours.
- **A practice sky isn't secret.** Its seed can be worked out from a player's own exposures, in seconds
  if it's short like the example's. A sky that's played again with the same seed also has its answers
  in the first one's catalog. For a real game, leave `seed` out.
- **A clock that's set back lengthens a wait.** That goes for a timed night, for the 72 hours, and for
  a refuted claim's 24 hours, since a claim that's now dated in the future still counts.
- **A member's 100 skies are for life.** They can't seed another even when those are over, and neither
  skies nor accounts can be deleted.
- **A token lasts 30 days,** and its member then has to log in again. No route resets a password.
- **To back up, stop the server cleanly and then copy its data folder.** SIGTERM stops it cleanly.
  After a kill, damage to the end of its journal loses the last writes.
- **`/healthz` says only that the server is up,** and not that it can save. It gets 200 even when the
  disk is full.

## What's proved, and what's only tested
`stet prove --thorough` checks the proofs, which cover every input. `stet test --thorough --scripts`
runs the tests, which cover only the cases that they try. Among those, a robot plays a whole season
against the built server, and another script sends it the largest requests. The rule numbers below are
those in NOTES.md.

All the proofs stop at the same places:
- They trust the store to keep what's saved, and sign-in to say who is calling. To them, a player is
  an account.
- They're about the answers that are given, and don't rule out an internal error or a timeout.
- Those about what may be saved hold for every route and for the timer, but don't look back at what an
  earlier version saved. Those about the limits and about clearing your list do hold in older games,
  but cover only today's ways to add, withdraw and sweep links.
- The rest are mostly about the functions that the routes call. It's only tested that a route gives
  them the sky, night, link or pointings that you asked for, and sends back just their answer.

### Discoveries (rules 1 to 3)
These are proved:
- Every discovery has dots from at least three different nights, all within tolerance of its path, and
  all really made by one asteroid of that sky. A link has just the dots whose ids were sent.
- An id names one dot, and one dot never supports two confirmed objects.
- The first claim to an asteroid that's accepted gets the credit, and no discovery is ever changed or
  removed. A `discovered` link has its discovery's player and dots.
- A link is saved with the status that its dots deserve, the right `object`, and the night and time
  that it was proposed.

The first two rely on a check that the server makes each time that it saves a link, which is that the
dots came from that sky. The store also refuses a second discovery with the same number or dot.

It's only tested that a discovery is shown under its player's name, and that the scores are right.

### Paths and searches (rule 4)
These are proved:
- Two or more dots of one asteroid that you were shown always fit, and only the two limits can refuse
  them. A link gets the closest path that fits.
- A search's ranges hold every dot that a fitting path could make, and so the asteroid's own.
- Its `aim` and `too_vague` are as described above. So it's never too vague if one pointing could
  cover every such dot in the sky, and unless it's too vague, a pointing at the aim does.

It's only tested that the ranges are no larger than they have to be, and that dots which fit a path
are accepted even if they aren't one asteroid.

### Nights and pointings (rule 5)
These are proved:
- Nights go forward one at a time. Nobody but the organizer ends one before its timer is due or, with
  no timer, before it has been open for 72 hours. After those 72 hours, the check on who may end it
  passes every member.
- The job that ends timed nights never ends a night of a sky that has no timer.
- You set only your own pointings, only for tonight, and within the allowance.
- A night has no exposures until it ends. A pointing shows just the dots that are in its field and
  bright enough for its cloud, and you can link only dots that your own pointings showed.

On every write, the store also checks that a member asked for an untimed night to end, and that a
link's player was shown its dots.

It's only tested that valid pointings are accepted, that a night does end when it should, and that a
refusal has the right code.

### Secrecy (rule 6)
These are proved:
- A sky that's made without a seed draws a new random one, of 63 bits. The settings that are shown
  don't depend on what the seed is.
- Apart from a link's status and `object`, nothing that's shown of an exposure, a link or a discovery
  depends on what its dots really are. Nor does a refusal with 422.
- A saved link of two dots is always a `candidate`. A claim isn't compared with the real sky until it
  has passed the limits.

It's only tested that a new sky is saved with the seed that was drawn, and that an organizer who chose
the seed can't play. The same goes for keeping other players' pointings and links hidden, even from
someone who counts ids.

Nothing checks what the time that a reply takes gives away. The sky's generator isn't a cryptographic
one, and nothing shows that a random seed can't be worked back from many dots.

### The two limits (rules 7 and 8)
These are proved, by the server's clock:
- After the season, waiting is enough. Once all your claims that were refuted since it ended are 24
  hours old, no limit refuses a link, unless you have 2,000 other links in that sky.
- After the season, you get no new verdict in any 24 hours in which three of your claims have already
  been refuted since it ended, even if you withdrew or swept them.
- During the season, three refuted claims that are found for tonight stop a fourth.
- Withdrawing or sweeping neither loses the record of a refuted claim nor invents one.
- However many links you have, only the limit on refuted claims can stop a claim that includes both
  dots of one of your candidates.
- The limits go only by your own links and refuted claims, the night, the time and the dots as you see
  them, and not by what those dots really are.

It's only tested that tonight's refuted claims are all found, and that a full list refuses other new
links. So are a refusal's code, the time that it says you can claim again from, and that it reads
alike whatever the dots are.

### Blinks and matches (rules 9 to 11)
These are proved:
- A star is never marked `transient`. A blink has just your dots of that night, and each dot in a blink
  or in `matches` has the mark and the twin that the table above gives.
- If your link is one asteroid, `matches` has each other dot of it that you were shown, unless that
  night is too vague, and `could_be` has its discovery. Each list has just what meets its rule.
- Advice is worked out from just your own exposures, your link, and the numbers and dots of this sky's
  discoveries. It doesn't depend on what the link's dots really are.

The order of both lists, the offsets and the `?mark=` filter are only tested. It's also only tested
that advice lists no dot twice, is refused when it should be, changes nothing, and comes within two
seconds in the fullest sky, after 100 nights of ten pointings. A slow model checks it in generated
games.

### Withdrawing and sweeping (rules 12 and 13)
These are proved:
- A sweep removes just your dead links in that sky, and leaves every other link as it was. During the
  season, it keeps a candidate just if tonight's dot could be in the sky, and one pointing could cover
  every place there where it could be.
- It reports each link that went, and no other. What their dots really are makes no difference to
  which candidates go, or to how they're shown.
- A withdrawal removes just the link that you named. It's refused only if you have no such link there,
  or it's `discovered`.
- Neither a sweep nor a withdrawal adds, changes or removes a discovery.

The count, order and fields of a sweep's reply are only tested, and so are its refusals. It's also only
tested that it takes 2,000 links within two seconds, and that the catalog and the scores read the same
after a sweep or a withdrawal.

### Everything else
These are only tested:
- A seed gives objects and clouds with the right numbers, speeds and magnitudes. The objects do make
  dots, and the dots' ids are shuffled.
- A new sky's name is judged as described, and an older sky keeps any name. A sky is shown with its
  organizer, and with whether it's for `practice`.
- The same dots again get the link that you have, and a confirmed link replaces the right candidates.
- Members can join, log in and log out. The lists have the right order, paging and headers.
- What was acknowledged survives a crash.
