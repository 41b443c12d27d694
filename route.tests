// The follower keeps pace, but lacks the leader's 0..200, 500..700 and 1000..1200.
fn route_with_waits() -> Route {
  stops = [(0, 0), (200, 0), (500, 300), (700, 300), (1000, 600), (1200, 600)]
  Route(
    stops.map(((leader, follower)) => Stop { leader, follower, follower_distance: follower }),
    glide: 100,
  )
}

// Returns the follower's offset after each of the leader's moves.
fn trail(start: Pixels, leader: [Pixels]) -> List<Int> {
  route = route_with_waits()
  var follower = Follower { offset: start }, offsets = List<Int>()
  for i in 1..leader.size {
    follower = route.follow(follower, leader[i - 1], leader[i])
    offsets.push(follower.offset)
  }

  offsets
}

test "a follower that's ahead holds still until the route reaches it" {
  expect trail(150, [300, 320, 350, 360]) == [150, 150, 160]
  expect trail(50, [300, 280, 250, 240]) == [50, 50, 40]
}

test "a follower that's behind catches up evenly" {
  expect trail(20, [300, 325, 350, 375, 400, 425]) == [65, 110, 155, 200, 225]
  expect trail(280, [400, 375, 350, 325, 300, 275]) == [235, 190, 145, 100, 75]
}

test "a lag that rounding could explain is gone in as many units, even in one move" {
  expect trail(96, [300, 301, 302, 303, 304]) == [98, 100, 102, 104]
  expect trail(96, [300, 303, 304]) == [102, 104]
  expect trail(95, [300, 305]) == [101]
}

test "turning back while it catches up is no jump" {
  expect trail(20, [300, 375, 374, 350, 351]) == [155, 155, 150, 151]
}

test "catching up pauses for a section that the follower lacks" {
  expect trail(170, [450, 500, 600, 700, 750]) == [260, 260, 260, 350]
}

test "a follower that's behind in a last section waits, and then glides to the end" {
  expect trail(560, [1000, 1100, 1150, 1199, 1200]) == [560, 580, 600, 600]
  expect trail(40, [200, 100, 50, 1, 0]) == [40, 20, 0, 0]
}
