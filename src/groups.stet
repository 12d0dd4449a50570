// Settles a step's requests on all cores, with the same result as on one.
//
// If terminals simply raced for slots, the winners would change from run to run, and a replay
// wouldn't match its report. So terminals that could affect each other take turns within a group,
// and the groups, which have no satellite in common, run at the same time.
import cores
import graph { UnionFind }
import ./beams { Beams }
import ./handover { Event, Request }

// Returns what happened, with each terminal's events in order.
pub fn settle_in_parallel(take requests: List<Request>) -> List<Event> {
  claim before Beams.move(terminal, satellites) {
    handover.was_asked(requests, terminal, satellites)
  }

  claim every event in result { handover.is_borne_out(event) }
  claim every Beams.release(terminal) returned _ { handover.has_loss(result, terminal) }
  claim every event in result { handover.answers_one_of(requests, event) }
  claim every request in requests { handover.has_ending(result, request.terminal) }

  cores.map(independent_groups(requests), group => handover.settle(group)).flatten()
}

// Splits the requests so that no two groups share a satellite. Each group keeps their order.
fn independent_groups(take requests: List<Request>) -> List<List<Request>> {
  claim every group in result {
    every request in group { requests.has(request) }
  }

  claim every request in requests {
    any group in result { group.has(request) }
  }

  var linked = UnionFind()
  for request in requests {
    first = any_satellite(request) else continue
    for satellite in request.visible { _ = linked.union(first, satellite) }
  }

  var groups = Map<Size?, List<Request>>()
  for request in take requests {
    root: Size? = if any_satellite(request) is some(first) { linked.find(first) } else { none }
    groups.get_or_insert(root, []).push(request)
  }

  groups.values()
}

// The satellite that a terminal leaves counts too, since another may be waiting for that slot.
fn any_satellite(request: Request) -> Size? { request.leaving else request.visible.first() }
