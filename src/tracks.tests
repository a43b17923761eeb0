import ./dots { Coordinate, Night }
import ./heavens { Source }

fn seen(night: Night, x: Coordinate, source: Source = :asteroid(1)) -> Detection {
  Detection { dot: Dot { id: night * 10_000 + x, night, x, y: 50, magnitude: 20.0 }, source }
}

test "a track needs two dots, from different nights, on one path" {
  expect Track.fit([]) fails :too_few_dots
  expect Track.fit([seen(1, 100)]) fails :too_few_dots
  expect Track.fit([seen(1, 100), seen(1, 100)]) fails :same_night
  expect Track.fit([seen(1, 100), seen(2, 200), seen(2, 201)]) fails :same_night
  expect Track.fit([seen(1, 100), seen(2, 200), seen(3, 400)]) fails :no_path
  expect Track.fit([seen(1, 100), seen(2, 200), seen(3, 300), seen(4, 600)]) fails :no_path
}

test "two nights settle nothing, whatever the dots are" {
  source = each(Source.star, :speck, :asteroid(1))
  expect Track.fit([seen(1, 100), seen(2, 200, source)]).finding() is :incomplete
}

test "three nights find an asteroid only if every dot is that asteroid" {
  expect Track.fit([seen(1, 100), seen(2, 200), seen(9, 900)]).finding() == :asteroid(1)
  other = each(Source.star, :speck, :asteroid(2))
  expect Track.fit([seen(1, 100), seen(2, 200), seen(3, 300, other)]).finding() is :not_one_asteroid
}

test "a fixed star and a row of specks fit a path, but aren't asteroids" {
  star = Track.fit([seen(1, 100, :star), seen(2, 101, :star), seen(3, 99, :star)])
  specks = Track.fit([seen(1, 100, :speck), seen(2, 200, :speck), seen(3, 300, :speck)])
  expect star.finding() is :not_one_asteroid and specks.finding() is :not_one_asteroid
}
