// These scenes try every route. Those that are about one subject are in scenes/.
import server/access_test { Customer }
import server/request_search
import server/scenarios
import ./fixtures { known_asteroids, known_star }
import ./scenes/steps { log_in, play_known, propose, sign_up, with_server }

fn set_up_customer(name: Str) -> Customer {
  (owner, spare) = (sign_up(name), log_in(name))
  (organizer, dots, star) = (sign_up("{name}2"), known_asteroids()[0], known_star())
  sky = play_known(organizer, 3, [(owner, dots + star)])
  _ = propose(owner, sky, star[..3])
  _ = propose(owner, sky, dots[..3])
  _ = propose(owner, sky, dots[..2])
  Customer {
    people: [owner, organizer],
    leavers: [(spare, spare.new_request("POST", "/logout", ""))],
  }
}

test "each route keeps members apart" with scenarios {
  set_time_limit(5m)

  // Every member may see every sky's settings and discoveries, and play in it.
  access_test.run(with_server, set_up_customer, [
    :shared("GET /skies"),
    :shared("GET /skies/:sky"),
    :shared("GET /skies/:sky/discoveries"),
    :shared("GET /skies/:sky/scores"),
    :shared_input("/skies/:sky/nights/:night/pointings", "sky"),
    :shared_input("/skies/:sky/links", "sky"),
    :shared_input("/skies/:sky/sweep", "sky"),
    :shared_input("/skies/:sky/links/:link", "sky"),
    :shared_input("/skies/:sky/links/:link/matches", "sky"),
    :shared_input("/skies/:sky/nights/:night/exposures", "sky"),
    :shared_input("/skies/:sky/nights/:night/blink", "sky"),
  ])
}

// This sends thousands of generated requests, and fails if one breaks a rule of the store, causes
// a panic or gets a 500.
test "no sequence of requests breaks a rule" (seed: request_search.Seed) with scenarios {
  request_search.run(with_server, seed, set_up_customer)
}
