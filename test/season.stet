// A robot plays a whole season with the default settings, from nothing but the built server's
// replies. That shows that the game can be won by observing. The server is then killed, to show
// that the discoveries are really on the disk.
import exec
import json { Json }
import web
import ./client { Dot, Game, Link, Point, ensure }

data Links is Json { links: List<Link> }
data Score is Json { player: Text, discoveries: Int }
data Scores is Json { scores: List<Score> }

fn main() {
  var server = client.start()
  (olga, robot) = (client.sign_up("olga"), client.sign_up("robot"))
  game = Game(olga, `{"name":"Spring","seed":2027}`)

  // It surveys four fields on two nights, and spends the next two on following up.
  var found = 0
  for round in 0..5 {
    first = round * 4 + 1
    fields = List.filled_by(4, i => Point { x: 1000 + i * 1000, y: 900 + round * 800 })
    earlier = observe(game, robot, first, fields)
    later = observe(game, robot, first + 1, fields)
    for a in earlier.filter(dot => not has_twin(dot, later)) {
      for b in later.filter(dot => not has_twin(dot, earlier)) {
        if 50 <= a.distance_to(b) <= 170 and look_alike(a, b) { _ = game.propose(robot, [a, b]) }
      }
    }

    for night in first + 2..first + 4 { found += follow_up(game, robot, night) }
  }

  Console.print("the robot made {found} discoveries")
  ensure(found >= 3, "the robot makes a few discoveries")

  _ = exec.stop(server, :kill, 0s)
  server = client.start()
  scores = olga.get_json<Scores>("/skies/{game.sky}/scores").scores
  ensure(scores == [Score { player: "robot", discoveries: found }], "the discoveries are kept")
  ensure(exec.stop(server, :term, 10s) is :exited(0), "the server stops cleanly")
}

fn observe(game: Game, robot: web.Client, night: Int, pointings: [Point]) -> List<Dot> {
  game.point(robot, night, pointings)
  game.end_night(night)
  game.exposures(robot, night).flat_map(exposure => exposure.dots)
}

fn has_twin(dot: Dot, others: [Dot]) -> Bool { others.any(other => dot.distance_to(other) <= 8) }

fn look_alike(a: Dot, b: Dot) -> Bool { (a.magnitude - b.magnitude).abs() < 0.45 }

// Points at the newest candidates, claims what turns up there, and returns how many it discovered.
fn follow_up(game: Game, robot: web.Client, night: Int) -> Int {
  links = robot.get_json<Links>("/skies/{game.sky}/links").links
  candidates = links.filter(link => link.status == "candidate" and link.search?.too_vague == false)
  aims = candidates.filter_map(link => link.search?.aim)
  dots = observe(game, robot, night, aims.first_items(4))

  var found = 0
  for link in candidates {
    area = link.search else continue
    for dot in dots {
      is_inside = area.x.low <= dot.x <= area.x.high and area.y.low <= dot.y <= area.y.high
      if not (is_inside and look_alike(dot, link.dots[0])) { continue }
      reply = game.propose(robot, [link.dots[0], link.dots[1], dot])
      if reply.status == 201 and json.decode<Link>(reply.body).status == "discovered" { found += 1 }
    }
  }

  found
}
