// Who gives up when terminals have to leave their satellites, and none of them can move.
//
// More terminals mean more standstills, so the work for one mustn't grow with the terminals too.
// Rings are therefore found among satellites, from counts that are updated as terminals leave.
import bitset { BitSet }
import sorted { SortedSet }
import ./handover { Leaver }

// Who waits for whom. Terminals are known by their places in the order of turns.
pub type Waits {
  hosts: List<Host>,
  awaited: BitSet,              // The hosts that still have stuck terminals.
  waiters: List<Waiter?>,       // For each terminal, while it's stuck.
  hopeless: Set<Size> = Set(),  // The terminals that wait for nobody.
}

// A satellite that terminals are stuck on. It's known by its position in the list of hosts.
type Host {
  stuck: SortedSet<Size> = SortedSet(),
  links: List<Link> = [],        // One for each host that those terminals saw at first.
  watchers: List<Size> = [],     // The terminals that saw this one.
  sees: BitSet = BitSet(),       // Where its links lead, if they still count anyone.
  seen_from: BitSet = BitSet(),  // The hosts with such a link to this one.
}

// How many of a host's stuck terminals see another host.
type Link { to: Size, waiters: Int = 0 }

type Waiter {
  host: Size,
  links: List<Size>,   // The positions of its host's links that count it.
  hosts_awaited: Int,  // How many of those lead to a host that still has stuck terminals.
}

pub fn Waits.new(leavers: [Leaver], is_stuck: [Bool]) -> Waits {
  var hosts = List<Host>(), host_of = List<Size?>()
  for place, leaver in leavers {
    if not is_stuck[place] { continue }
    satellite = leaver.from
    host_of.grow_to(satellite + 1, none)
    host = host_of[satellite] else hosts.size
    host_of[satellite] = host
    hosts.grow_to(host + 1, Host {})
    _ = hosts[host].stuck.add(place)
  }

  awaited = BitSet().complement(below: hosts.size)
  var waits = Waits { hosts, awaited, waiters: List<Waiter?>.filled(leavers.size, none) }
  for host in 0..waits.hosts.size { waits.add_waiters(host, leavers, host_of) }

  waits
}

fn Waits.add_waiters(edit self, host: Size, leavers: [Leaver], host_of: [Size?]) {
  var link_to = Map<Size, Size>()
  for place in @hosts[host].stuck.keys() {
    var links = List<Size>()
    for satellite in leavers[place].request.visible {
      some(some(seen)) = host_of.get(satellite) else continue
      link = copy link_to.get_or_insert(seen, link_to.size)
      @hosts[host].links.grow_to(link + 1, Link { to: seen })
      @hosts[host].links[link].waiters += 1
      @hosts[seen].watchers.push(place)
      links.push(link)
    }

    if links.is_empty() { @hopeless.add(place) }
    @waiters[place] = Waiter { host, hosts_awaited: links.size, links }
  }

  for seen, _ in link_to {
    @hosts[host].sees.add(seen)
    @hosts[seen].seen_from.add(host)
  }
}

// Records that the terminal has left its satellite.
pub fn Waits.remove(edit self, place: Size) {
  waiter = @waiters[place].take() else panic("a terminal only leaves once")
  @hopeless.swap_remove(place)
  for position in waiter.links {
    edit link = @hosts[waiter.host].links[position]
    link.waiters -= 1
    if link.waiters > 0 { continue }
    seen = link.to
    @hosts[waiter.host].sees.remove(seen)
    @hosts[seen].seen_from.remove(waiter.host)
  }

  edit host = @hosts[waiter.host]
  _ = host.stuck.remove(place)
  if not host.stuck.is_empty() { return }
  @awaited.remove(waiter.host)
  for other in host.watchers {
    edit watcher = @waiters[other] else continue
    watcher.hosts_awaited -= 1
    if watcher.hosts_awaited == 0 { @hopeless.add(other) }
  }
}

// Returns the terminals that can gain nothing by waiting. There's at least one, if any is stuck.
//
// A terminal waits for the others that are stuck on a satellite that it sees. If there are none,
// no slot will come free for it. If some wait only for each other, one of them has to let go, and
// that's the first. Everyone else holds on, since the slots that those free may make room.
pub fn Waits.who_gives_up(self) -> List<Size> {
  var giving_up = @hopeless.keys(), undecided = copy @awaited

  // A slot is about to come free on these hosts, so those that wait for them hold on.
  with_hopeless = giving_up.filter_map(place => @waiters[place]?.host)
  undecided.remove_all(@reach(with_hopeless, within: undecided, :backward))

  // Each pass decides a host and all that wait for it. It waits for none that were decided earlier,
  // or it would be among them. So it's in a closed ring unless it waits for one that's still left.
  while undecided.first_from(0) is some(start) {
    waiting = @reach([start], within: undecided, :backward)
    undecided.remove_all(waiting)
    ring = @reach([start], within: waiting, :forward).list()
    if ring.any(host => @hosts[host].sees.has_any(undecided)) { continue }
    firsts = ring.filter_map(host => @hosts[host].stuck.first())
    giving_up.push(firsts.min() else panic("an awaited host has a stuck terminal"))
  }

  giving_up
}

// Forward is from those that wait to those that they wait for.
type Direction = forward | backward

// Returns these hosts, and all that a chain of links leads to without leaving `within`.
fn Waits.reach(self, starts: [Size], within: BitSet, direction: Direction) -> BitSet {
  var reached = BitSet(), newest = BitSet.of(starts)
  while not newest.is_empty() {
    reached.add_all(newest)
    var next = BitSet()
    for host in newest.iter() {
      match direction {
        :forward => next.add_all(@hosts[host].sees)
        :backward => next.add_all(@hosts[host].seen_from)
      }
    }

    next.retain_all(within)
    next.remove_all(reached)
    newest = next
  }

  reached
}
