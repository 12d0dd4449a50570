// Who gives up when terminals have to leave their satellites, and none of them can move.
import graph { Graph }
import ./handover { Request }

// Returns the terminals that can gain nothing by waiting. There's at least one, if any is stuck.
//
// A terminal waits for the others that are stuck on a satellite that it sees. If there are none,
// no slot will come free for it. If some wait only for each other, one of them has to let go, and
// that's the first. Everyone else holds on, since the slots that those free may make room.
pub fn who_gives_up(stuck: [Request]) -> Set<Size> {
  waits = who_waits_for_whom(stuck)
  rings = waits.strongly_connected_components().labels

  var can_wait = Set<u32>()
  for node, ring in rings {
    if waits.successors(node).any(next => rings[next] != ring) { can_wait.add(ring) }
  }

  var giving_up = Set<Size>()
  for node, request in stuck {
    if can_wait.has(rings[node]) { continue }
    giving_up.add(request.terminal)
    can_wait.add(rings[node])
  }

  giving_up
}

// The first nodes are the terminals, and the rest are the satellites that they're stuck on. A
// terminal leads to those that it sees, and a satellite to its terminals. Edges straight from one
// terminal to another would grow with the square of the slots.
fn who_waits_for_whom(stuck: [Request]) -> Graph {
  var successors = List<List<Int>>.filled(stuck.size, []), satellite_nodes = Map<Size?, Int>()
  for node, request in stuck {
    if not satellite_nodes.has(request.leaving) {
      satellite_nodes[request.leaving] = successors.size
      successors.push([])
    }

    successors[satellite_nodes[request.leaving]].push(node)
  }

  for node, request in stuck {
    successors[node] = request.visible.filter_map(satellite => satellite_nodes.get(satellite))
  }

  Graph.of_lists(successors)
}
