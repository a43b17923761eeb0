# Find It Again Tomorrow

An observing game, served over HTTP. An organizer seeds a sky with stars, specks and asteroids.
Players queue a few pointings each night, get back lists of dots, and link the dots that they think
are one object, before its predicted position grows too vague.

    stet build
    tmp/main    # serves http://127.0.0.1:8080, and saves in data/; HOST, PORT and DATA change those

## A first discovery
Each call takes and returns JSON. Here Olga organizes, and Ann plays.

```sh
call() { curl -s -X "$2" "127.0.0.1:8080$3" -H "Authorization: Bearer $1" --json "${4:-}"; echo; }
field() { grep -o "\"$1\":\"[^\"]*" | head -1 | cut -d'"' -f4; }
join() { curl -s 127.0.0.1:8080/join --json "{\"name\":\"$1\",\"password\":\"a long password\"}"; }
olga=$(join olga | field token)
ann=$(join ann | field token)
sky=/skies/$(call $olga POST /skies '{"name":"Spring","seed":2027}' | field id)

observe() {  # night, x, y
  call $ann PUT $sky/nights/$1/pointings "{\"pointings\":[{\"x\":$2,\"y\":$3}]}"
  call $olga POST $sky/nights/$1/end
  call $ann GET $sky/nights/$1/exposures
}

observe 1 2500 2500
observe 2 2500 2500
# Stars are in both lists, and specks in only one. Two dots of similar magnitude might be a mover:
call $ann POST $sky/links '{"dots":[10128,20044]}'  # a candidate, with an aim for night 3
observe 3 2435 2353
call $ann POST $sky/links '{"dots":[10128,20044,30955]}'  # discovered
call $ann GET $sky/scores
```

## How the sky behaves
- It's 5,000 units square, from 0 to 4,999. A pointing covers 250 units each way from its center.
- A dot is within 4 units of its object on each axis, and within 0.2 of its magnitude. A larger
  magnitude is fainter.
- Stars stay put, and a speck lasts one night. An asteroid moves 60 to 150 units a night along one
  axis, and drifts and curves along the other. It may enter or leave the sky.
- A path gives each axis as `start + speed·n + curve·n²` on night n, in whole numbers, with a
  `curve` from -5 to 5.
- A pointing's cloud is `clear` (it shows down to magnitude 22), `thin` (21), `thick` (20) or
  `overcast` (nothing).

## Routes
`POST /join` and `POST /login` take a `name` and a `password`, and return a bearer `token`, which
every route below needs. `POST /logout` ends it, and `GET /healthz` says that the server is up.

| Route | What it does |
|-|-|
| `POST /skies` | Seeds a sky, with the caller as its organizer |
| `GET /skies`, `GET /skies/:sky` | Shows settings, and which night is `tonight` (null once the season is over) |
| `POST /skies/:sky/nights/:night/end` | Ends tonight. Only for the organizer |
| `PUT`, `GET /skies/:sky/nights/:night/pointings` | Replaces your `pointings` for tonight, or shows any night's |
| `GET /skies/:sky/nights/:night/exposures` | Shows each pointing's cloud and dots, once the night has ended |
| `POST /skies/:sky/links` | Proposes that the `dots` with these ids, one a night, are one object |
| `GET /skies/:sky/links`, `GET /skies/:sky/links/:link` | Shows your links, with their `search` for tonight. The second also takes `?night=N` |
| `DELETE /skies/:sky/links/:link` | Withdraws a `candidate` or an `already_known` link |
| `GET /skies/:sky/discoveries`, `GET /skies/:sky/scores` | Shows the confirmed objects, and who has the most |

The lists of skies, links and discoveries take `?limit=` (up to 200), and `?from=` with the `next` of
the page before. A refusal looks like `{"error":"no_path","message":"…"}`.

| A sky's setting | Default | Range |
|-|-|-|
| `name` | required | 1 to 80 characters |
| `seed` | secret and random | Any 64-bit integer. If you choose one, you can't play, and it should be hard to guess |
| `nights` | 20 | 3 to 100 |
| `night_seconds` | no timer | 1 second to a year |
| `pointings_per_night` | 4 | 1 to 10 |
| `stars` | 600 | 0 to 5,000 |
| `asteroids` | 200 | 1 to 1,000 |
| `specks_per_night` | 200 | 0 to 2,000 |
| `cloud_percent` | 35 | 0 to 100 |

Dots that fit no path get 422. Otherwise a link has its best `path`, and one of these statuses:

| Status | Meaning |
|-|-|
| `candidate` | It has two nights. Find a third dot, and propose all three |
| `discovered` | It has three or more nights of an asteroid, and yours is the first such claim |
| `already_known` | The same, but an earlier claim has the credit. `object` says which |
| `refuted` | Its dots fit a path, but aren't one asteroid. After three of these, you can't claim until another night ends |

A link's `search` has the `x` and `y` ranges that its next dot has to be in, and where to `aim` (null
if it's off the sky). It's `too_vague` once one pointing can't cover it, which for dots from two
nights in a row is six nights later.

## How sure you can be
**Proved,** taking the store's word for how it keeps rows:
- Every discovery has dots from at least three different nights, all within tolerance of its path,
  and all made by one asteroid.
- The first complete claim to an asteroid that's accepted gets the credit, a later one doesn't, and
  no discovery is ever changed or removed.
- Dots from different nights are fitted whenever any path is within tolerance of them all. The
  search area holds every dot that such a path could make, and unless it's too vague, a pointing at
  its aim covers all of it that's in the sky.
- A player sets only their own pointings, only for tonight, and within the allowance. A night has no
  exposures until it ends, and nights only go forward, one at a time.

**Checked at every change:** one dot never supports two confirmed objects. A unique index refuses it.

**Only tested:** how a seed becomes objects, clouds and dots, and so which asteroid made which dot;
what a pointing shows; that a player can link only dots that they were shown; that the seed and other
players' pointings and links stay hidden; that only the organizer or the timer ends a night; the
limit on guessing; the scores; and that what was acknowledged survives a crash. In test/, a robot
plays a whole season against the built server, and another script sends it the largest requests.
