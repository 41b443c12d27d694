// Why a route's stops are its layout's edges, in order.
part of layout

proof fn stops_are_edges(layout: Layout, leader: Side) {
  spec stops = layout.route(leader).stops
  claim stops.size == layout.edge_count() and every i, stop in stops {
    stop.leader == layout.edge_offset(leader, i)
      and stop.follower == layout.edge_offset(leader.other(), i)
      and stop.follower_distance == layout.edge(leader.other(), i)
  }

  claim share_anything(stops) == layout.shares_anything(leader)
}

proof fn stops_are_in_order(
  stops: [Stop],
  landmarks: [Landmark],
  side: Side,
  leader: Pane,
  follower: Pane,
) {
  require fit(landmarks, side, leader) and fit(landmarks, side.other(), follower)
  require stops.size > 0
    and every i, stop in stops { stop == stop_at(landmarks, side, leader, follower, i) }

  claim are_in_order(stops)

  prove every j in 0..stops.size {
    every i in 0..j {
      stops[i].leader <= stops[j].leader
        and stops[i].follower <= stops[j].follower
        and stops[i].follower_distance <= stops[j].follower_distance
    }
  } by {
    edges_are_in_order(landmarks, side, leader, i, j)
    edges_are_in_order(landmarks, side.other(), follower, i, j)
  }
}

proof fn edges_are_in_order(landmarks: [Landmark], side: Side, pane: Pane, i: Int, j: Int) {
  require fit(landmarks, side, pane) and i <= j

  spec (upper, lower) = (edge_of(landmarks, side, pane, i), edge_of(landmarks, side, pane, j))
  claim upper <= lower and pane.offset_reading(upper) <= pane.offset_reading(lower)

  reads_in_order(pane, upper, lower)
}
