// Who gives up when terminals have to leave their satellites, and none of them can move.
//
// More terminals mean more standstills, so the work for one mustn't grow with the terminals too.
// Rings are therefore found among satellites, from counts that are updated as terminals leave.
import graph { Graph }
import sorted { SortedSet }
import ./handover { Request }

// Who waits for whom. Terminals are known by their places in the order of turns.
pub type Waits {
  hosts: List<Host>,
  waiters: List<Waiter?>,       // For each terminal, while it's stuck.
  hopeless: Set<Size> = Set(),  // The terminals that wait for nobody.
}

// A satellite that terminals are stuck on. It's known by its position in the list of hosts.
type Host {
  stuck: SortedSet<Size> = SortedSet(),
  links: List<Link> = [],  // One for each host that those terminals saw at first.
  seen_by: List<Size> = [],
}

// How many of a host's stuck terminals see another host.
type Link { to: Size, waiters: Int = 0 }

type Waiter {
  host: Size,
  links: List<Size>,   // The positions of its host's links that count it.
  hosts_awaited: Int,  // How many of those lead to a host that still has stuck terminals.
}

pub fn Waits.new(leavers: [Request], is_stuck: [Bool]) -> Waits {
  var hosts = List<Host>(), host_of = List<Size?>()
  for place, request in leavers {
    if not is_stuck[place] { continue }
    satellite = request.leaving else panic("only a terminal with a slot can be stuck")
    host_of.grow_to(satellite + 1, none)
    host = host_of[satellite] else hosts.size
    host_of[satellite] = host
    hosts.grow_to(host + 1, Host {})
    _ = hosts[host].stuck.add(place)
  }

  var waits = Waits { hosts, waiters: List<Waiter?>.filled(leavers.size, none) }
  for host in 0..waits.hosts.size { waits.add_waiters(host, leavers, host_of) }

  waits
}

fn Waits.add_waiters(edit self, host: Size, leavers: [Request], host_of: [Size?]) {
  var link_to = Map<Size, Size>()
  for place in @hosts[host].stuck.keys() {
    var links = List<Size>()
    for satellite in leavers[place].visible {
      some(some(seen)) = host_of.get(satellite) else continue
      link = copy link_to.get_or_insert(seen, link_to.size)
      @hosts[host].links.grow_to(link + 1, Link { to: seen })
      @hosts[host].links[link].waiters += 1
      @hosts[seen].seen_by.push(place)
      links.push(link)
    }

    if links.is_empty() { @hopeless.add(place) }
    @waiters[place] = Waiter { host, hosts_awaited: links.size, links }
  }
}

// Records that the terminal has left its satellite.
pub fn Waits.remove(edit self, place: Size) {
  waiter = @waiters[place].take() else panic("a terminal only leaves once")
  @hopeless.swap_remove(place)
  edit host = @hosts[waiter.host]
  _ = host.stuck.remove(place)
  for link in waiter.links { host.links[link].waiters -= 1 }

  if not host.stuck.is_empty() { return }
  for other in host.seen_by {
    edit watcher = @waiters[other] else continue
    watcher.hosts_awaited -= 1
    if watcher.hosts_awaited == 0 { @hopeless.add(other) }
  }
}

// Returns the terminals that can gain nothing by waiting. There's at least one, if any is stuck.
//
// A terminal waits for the others that are stuck on a satellite that it sees. If there are none,
// no slot will come free for it. If some wait only for each other, one of them has to let go, and
// that's the first. Everyone else holds on, since the slots that those free may make room.
pub fn Waits.who_gives_up(self) -> List<Size> {
  is_awaited = @hosts.map(host => not host.stuck.is_empty())
  waits = Graph.of(@hosts, (edit edges, host) => {
    if host.stuck.is_empty() { return }
    for link in host.links {
      if link.waiters > 0 and is_awaited[link.to] { edges.add(link.to) }
    }
  })

  rings = waits.strongly_connected_components()
  var can_wait = List.filled(rings.count, false)
  for host, ring in rings.labels {
    if waits.successors(host).any(seen => rings.labels[seen] != ring) { can_wait[ring] = true }
  }

  for place in @hopeless {
    waiter = @waiters[place] else panic("it's stuck")
    can_wait[rings.labels[waiter.host]] = true
  }

  var giving_up = @hopeless.keys()
  for ring in 0..rings.count {
    if can_wait[ring] { continue }
    firsts = rings.members(ring).filter_map(host => @hosts[host].stuck.first())
    if firsts.min() is some(first) { giving_up.push(first) }
  }

  giving_up
}
