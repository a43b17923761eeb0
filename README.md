# Find It Again Tomorrow

An observing game, served over HTTP. An organizer seeds a sky with stars, specks and asteroids.
Players queue a few pointings each night, get back lists of dots, and link the dots that they think
are one object, before its predicted position grows too vague.

It's for colleagues who trust each other, on a network of their own. Anyone who can reach it may join,
as often as they like, and there's no limit on a member's total storage.

    stet build
    tmp/main    # serves http://127.0.0.1:8080, and saves in data/; HOST, PORT and DATA change those

## A first discovery
Each call takes and returns JSON. Here Olga organizes, and Ann plays.

```sh
call() { curl -s -X "$2" "127.0.0.1:8080$3" -H "Authorization: Bearer $1" --json "${4:-}"; echo; }
field() { grep -o "\"$1\":\"[^\"]*" | head -1 | cut -d'"' -f4; }
join() { curl -s 127.0.0.1:8080/join --json "{\"name\":\"$1\",\"password\":\"a long password\"}"; }
olga=$(join olga | field token)
ann=$(join ann | field token)
sky=/skies/$(call $olga POST /skies '{"name":"Spring","seed":2027}' | field id)

observe() {  # night, x, y
  call $ann PUT $sky/nights/$1/pointings "{\"pointings\":[{\"x\":$2,\"y\":$3}]}"
  call $olga POST $sky/nights/$1/end
  call $ann GET $sky/nights/$1/exposures
}

observe 1 2500 2500
observe 2 2500 2500
# Blinking weeds out the stars. Of what's left, two dots of similar magnitude might be a mover:
call $ann GET "$sky/nights/1/blink?mark=transient,unchecked"
call $ann GET "$sky/nights/2/blink?mark=transient,unchecked"
link=$sky/links/$(call $ann POST $sky/links '{"dots":[10128,20044]}' | field id)
call $ann GET $link  # a candidate, with an aim for night 3
observe 3 2435 2353
call $ann GET $link/matches  # its one match is dot 30955
call $ann POST $sky/links '{"dots":[10128,20044,30955]}'  # discovered
call $ann GET $sky/scores
```

## How the sky behaves
- It's 5,000 units square, from 0 to 4,999. A pointing covers 250 units each way from its center.
- A dot is within 4 units of its object on each axis, and within 0.2 of its magnitude. A larger
  magnitude is fainter.
- Stars stay put, and a speck lasts one night. An asteroid moves 60 to 150 units a night along one
  axis, and drifts and curves along the other. It may enter or leave the sky.
- A path gives each axis as `start + speed·n + curve·n²` on night n, in whole numbers, with a
  `curve` from -5 to 5. So even two dots may fit no path, if they're 18 or more nights apart.
- A pointing's cloud is `clear` (it shows down to magnitude 22), `thin` (21), `thick` (20) or
  `overcast` (nothing).

## Routes
`POST /join` and `POST /login` take a `name` and a `password`, and return a bearer `token`, which
every route below needs. `POST /logout` ends it, and `GET /healthz` says that the server is up.

| Route | What it does |
|-|-|
| `POST /skies` | Seeds a sky, with the caller as its organizer |
| `GET /skies`, `GET /skies/:sky` | Shows settings, whether it's for `practice`, and which night is `tonight` (null once the season is over) |
| `POST /skies/:sky/nights/:night/end` | Ends tonight. Only for the organizer |
| `PUT`, `GET /skies/:sky/nights/:night/pointings` | Replaces your `pointings` for tonight, or shows any night's |
| `GET /skies/:sky/nights/:night/exposures` | Shows each pointing's cloud and dots, once the night has ended |
| `GET /skies/:sky/nights/:night/blink` | Marks each of your dots of that night as `fixed`, `transient` or `unchecked`. `?mark=transient,unchecked` keeps only those |
| `POST /skies/:sky/links` | Proposes that the `dots` with these ids, one a night, are one object |
| `GET /skies/:sky/links`, `GET /skies/:sky/links/:link` | Shows your links, with their `search` for tonight. The second also takes `?night=N` |
| `GET /skies/:sky/links/:link/matches` | Shows which of your dots could extend the link, and which confirmed objects it `could_be` |
| `DELETE /skies/:sky/links/:link` | Withdraws a link, with 204. A `discovered` one gets 409 `final` |
| `POST /skies/:sky/sweep` | Withdraws all your dead links in that sky, and says how many, as in `{"removed":2}` |
| `GET /skies/:sky/discoveries`, `GET /skies/:sky/scores` | Shows the confirmed objects, and who has the most |

The lists of skies, links and discoveries take `?limit=` (up to 200), and `?from=` with the `next` of
the page before. A refusal looks like `{"error":"no_path","message":"…"}`.

| A sky's setting | Default | Range |
|-|-|-|
| `name` | required | 1 to 80 characters |
| `seed` | secret and random | Any 64-bit integer. Choosing one lets a sky be played again, but makes it a practice sky, which you can't play in |
| `nights` | 20 | 3 to 100 |
| `night_seconds` | no timer | 1 second to a year |
| `pointings_per_night` | 4 | 1 to 10 |
| `stars` | 600 | 0 to 5,000 |
| `asteroids` | 200 | 1 to 1,000 |
| `specks_per_night` | 200 | 0 to 2,000 |
| `cloud_percent` | 35 | 0 to 100 |

Wherever a sky's settings are shown, `practice` is `true` if its organizer chose the seed, and `false`
otherwise. It can't be set. Play is the same in both kinds, and the seed is never sent. But **a
practice sky's seed may be worked out** from a player's own exposures, in seconds if it's short like
the example's. Secrecy is promised only for the other skies, so for a real game leave `seed` out.

Dots that fit no path get 422. Otherwise a link has the `path` that's closest by least squares (the
straightest, among equals), and one of these statuses:

| Status | Meaning |
|-|-|
| `candidate` | It has two nights. Find a third dot, and propose all three |
| `discovered` | It has three or more nights of an asteroid, and yours is the first such claim |
| `already_known` | The same, but an earlier claim has the credit. `object` says which |
| `refuted` | Its dots fit a path, but aren't one asteroid. Three of these pause your claims |

A claim is a link of three or more nights. While three refuted ones count against you in a sky, a new
claim there gets 409 `too_many_refuted`. That never stops a candidate, or the dots of a link that you
still have.
- During the season, a refuted claim counts until the next night ends, however long that takes.
- You can still claim after the last night has ended. A claim that's refuted then counts for 24 hours
  from its `proposed_at`, and at exactly 24 hours it stops. The 409's message says when you can claim
  again.
- Withdrawing or sweeping a refuted link gives no try back. Its claim counts for just as long.

A link's `search` has the `x` and `y` ranges that its next dot has to be in, and where to `aim` (null
if it's off the sky). It's `too_vague` once one pointing can't cover it, which for dots from two
nights in a row is six nights later.

## Clearing your list
You can withdraw any link but a `discovered` one. **A sweep** withdraws all your dead links in a sky
at once. It needs no body, and is refused just as listing your links is. A link is dead if it's:
- `refuted`, or
- a `candidate` whose search for tonight is `too_vague`, or has no `aim`. Only tonight's search
  matters, even if a later one would reach back into the sky.

Once the season is over there's no tonight, so a sweep leaves every candidate.

A link that goes either way isn't listed, its id gets 404, and it's no longer one of the 2,000 that
you may keep in a sky. Proposing its dots again makes a new link with a new id, so a refuted one's
dots cost another try.

## Sifting your dots
A blink and a link's matches are only advice. They save nothing, count toward no limit and aren't
paged, and they work after the season and while your claims are paused. *Your dots* are those that
your own pointings showed in this sky, on nights that have ended. Two dots are *alike* if their
magnitudes differ by 0.4 or less.

**A blink** is refused just as that night's exposures are. Its `dots` has each of your dots of that
night once, brightest first and then by id, with the first `mark` that applies:

| Mark | Meaning |
|-|-|
| `fixed` | One of your dots from another night is alike, and within 8 units on each axis. `twin` is the lowest id of those, and is null for the other marks |
| `transient` | On another night you'd have seen it, had it been a star. One pointing of yours covered the whole square that reaches 8 units each way from it, with a limit at least 0.4 fainter, and that square is wholly in the sky |
| `unchecked` | You can't tell yet |

Earlier and later nights both count, so a mark may change as nights end. `?mark=` takes marks in any
order, with commas between them. An empty list or an unknown mark gets 400.

**A link's matches** are refused just as showing the link is, and are given whatever its status.
- `matches` has each of your dots that's alike with every dot of the link, fits one path together
  with them, and is from a night on which the link has no dot and its search isn't too vague. Each is
  written as in a blink, with its `offset` from the link's `path`, on the axis where that's farther.
  The `fixed` ones come last, and each group is in order of offset and then of id.
- `could_be` has the numbers of the catalog's objects that the link could be, in rising order. An
  object counts if its dots and the link's fit one path together, each of its dots is alike with each
  of the link's, and they have the same dot on any night that they share. Vagueness makes no
  difference here.

## How sure you can be
The numbers are those of the rules in NOTES.md. The proofs take the store's word for how it keeps
rows, and sign-in's for who is calling. Those about saved rows hold for every route and for the
timer, but don't look back at rows that an earlier version saved. Those of 7 and 8 are about the one
function that adds links today, and those of 12 and 13 about the two that withdraw and sweep, and all
four do cover such rows.

**Proved**
1. Every discovery has dots from at least three different nights, all within tolerance of its path,
   and all really made by one asteroid of that sky. A link has just the dots whose ids were sent.
2. An id names one dot, so one dot never supports two confirmed objects.
3. The first complete claim to an asteroid that's accepted gets the credit, a later one doesn't, and
   no discovery is ever changed or removed. Each saved link has the status that its dots deserve. A
   `discovered` or `already_known` one has the number of its asteroid's discovery, and a
   `discovered` one has that discovery's player and dots. A link is saved with the night and the
   time that it was proposed in.
4. Dots from different nights are fitted whenever any path is within tolerance of them all, and get
   the closest such path. Two or more dots of one asteroid that you were shown are always fitted,
   and then only the limits on links and on refuted claims can refuse them. The search area holds
   every dot that a fitting path could make, and so the asteroid's own. Its aim is inside it, and a
   pointing there covers all of it that's in the sky, unless it's too vague. It's called that only
   if that part is wider or taller than a pointing.
5. A player sets only their own pointings, only for tonight, and within the allowance. Nights go
   forward one at a time, only the organizer ends one before its time is up, and a night has no
   exposures until it ends. A pointing shows just the dots that are in its field and bright enough
   for its cloud, and an id is found only if one of your own pointings showed that dot.
6. A sky that's made without a seed gets a new random one, of 63 bits. What's shown of a sky's
   settings doesn't depend on what its seed is. Given the same dots and status, what's shown of an
   exposure, a link or a discovery doesn't depend on what the dots really are. Nor does a link's
   path, or whether it's refused with 422, and why. Two dots that fit are always a `candidate`, and a
   claim isn't compared with the sky until it has passed the limits.
7. After the season, once the claims of yours that were refuted since it ended are all 24 hours old,
   no link is refused by a limit unless you have 2,000 other links in that sky.
8. After the season, no new claim of yours gets a verdict in any 24 hours in which three have already
   been refuted since it ended, even if you have withdrawn or swept them. This and 7 go by the
   server's clock. A refuted link that goes always leaves its night and its time, which are kept for
   good, and nothing else leaves such a record.
9. A star is never marked `transient`. A blink has just your dots of that night, and each dot in a
   blink or in `matches` has the mark and the twin that the table above gives.
10. If your link is one asteroid, `matches` has each other dot of it that you were shown, unless that
    night is too vague, and `could_be` has its discovery. Each list has just what meets its rule.
11. Advice is worked out from just the dots that you were shown, your own pointings and their limits
    on nights that have ended, your link, and the numbers and dots of this sky's discoveries. It
    doesn't depend on what the link's dots really are.
12. A sweep removes just your dead links in that sky, and leaves every other link as it was. It keeps
    a candidate if some of tonight's search area is in the sky, and one pointing could cover all of
    that. Given the same dots and status, whether a link is dead doesn't depend on what the dots
    really are. A withdrawal removes just the link that you named, and is refused only if you have no
    such link there, or it's `discovered`.
13. Neither a sweep nor a withdrawal adds, changes or removes a discovery.

**Checked at run time.** A link's dots are looked up in a read, and saved in a later write. The
proofs don't follow the state from one to the other, so each write checks that its sky is the one
that the dots came from, which the proofs of 1 and 2 rely on, and that the player was shown each
dot. Unique indexes refuse a second discovery with the same number or, as a backstop, the same dot.

**Only tested**
- How a seed becomes objects and clouds: their numbers, speeds and magnitudes, that they make dots
  at all, and that ids are shuffled.
- That a new sky is saved with the seed that was drawn, and that each route sends what the proved
  functions return, and nothing more. The proofs of 6 and 9 to 13 are about those functions, so the
  order of the lists, their cursors and the headers are only tested, as is that other players'
  pointings and links stay hidden, and that ids don't count them.
- That the search area is no larger than it has to be.
- The order of a blink and of `matches`, that they list no dot twice, the offsets and the `?mark=`
  filter. Also that advice is refused when it should be, changes nothing, and comes within two
  seconds in the fullest sky. A slow model checks it in generated games.
- The number that a sweep reports, its refusals, that it takes 2,000 links within two seconds, and
  that the catalog and the scores read the same after a sweep or a withdrawal.
- That a discovery is shown under its player's name, that an organizer who chose the seed can't
  play, and that such a sky is shown as `practice`.
- Finding the player's earlier links and withdrawn claims: for the limits, apart from 7 and 8, for a
  repeated link and for the candidates that a claim replaces.
- The time that a refusal says you can claim again from, and that refusals read alike whatever the
  dots are.
- That valid pointings are accepted, that a night does end when it should, the scores, and that what
  was acknowledged survives a crash.

In test/, a robot plays a whole season against the built server, and another script sends it the
largest requests.

**Not checked:** what the time that a reply takes gives away. The sky's generator isn't a
cryptographic one, and nothing shows that a random seed can't be worked back from many dots. A
"player" above is an account, and one person can have many, each with its own pointings and
guesses.
