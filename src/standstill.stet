// Who gives up when terminals have to leave their satellites, and none of them can move.
//
// More terminals mean more standstills, so the work for one mustn't grow with the terminals too.
// Rings are therefore found among satellites, from counts that are updated as terminals leave.
import bitset { BitSet }
import sorted { SortedSet }
import ./stuck { Stuck }

// Who waits for whom. Terminals are known by their places, as in Stuck. A host is a satellite on
// which somebody was stuck at the first standstill. Hosts are known by their indexes in `hosts`,
// and not by their satellites' numbers, which keeps the sets of them small.
//
// Call `remove` for each terminal that's removed from Stuck. The hosts' residents are then always
// just those that are still stuck, and the other sets and counts here follow from the residents.
pub type Waits {
  host_of: List<Size?> = [],  // For each satellite, up to the last that's a host.
  hosts: List<Host> = [],
  awaited: BitSet = BitSet(),   // The hosts that still have residents.
  hopeless: Set<Size> = Set(),  // The residents that see no such host, and so wait for nobody.
  views: List<View>,            // By place. A terminal that isn't a resident has an empty one.
}

type Host {
  residents: SortedSet<Size> = SortedSet(),  // The terminals that are still stuck on it.
  watchers: List<Size> = [],                 // The terminals that see it, even if they have left.
  sightlines: List<Sightline> = [],          // One to each host that a resident saw at first.
  sees: BitSet = BitSet(),                   // The hosts that a resident still sees.
  seen_from: BitSet = BitSet(),              // The hosts that have this one in their `sees`.
}

// How many of a host's residents see another host.
type Sightline { to: Size, resident_count: Int = 0 }

// The hosts that one terminal sees.
type View {
  sightline_indexes: List<Size> = [],  // Into its own host's `sightlines`. A Map would be slower.
  awaited_count: Int = 0,              // How many of those hosts still have residents.
}

pub fn Waits.new(stuck: Stuck) -> Waits {
  var waits = Waits { views: List.filled(stuck.leavers.size, View {}) }
  for place, leaver in stuck.leavers {
    if not stuck.has(place) { continue }
    host = waits.find_host(leaver.from) else waits.add_host(leaver.from)
    _ = waits.hosts[host].residents.add(place)
  }

  // Only now is it clear which of the satellites that a terminal sees are hosts.
  for host in 0..waits.hosts.size { waits.add_sightlines(host, stuck) }

  waits
}

fn Waits.find_host(self, satellite: Size) -> Size? { try @host_of.get(satellite) }

fn Waits.home_of(self, resident: Size, stuck: Stuck) -> Size {
  @find_host(stuck.leavers[resident].from) else panic("a resident's satellite is a host")
}

fn Waits.add_host(edit self, satellite: Size) -> Size {
  host = @hosts.size
  @hosts.push(Host {})
  @awaited.add(host)

  // The number of satellites isn't known here, so the table grows until it has room for this one.
  @host_of.grow_to(satellite + 1, none)
  @host_of[satellite] = host
  host
}

// Records which hosts this one's residents see.
fn Waits.add_sightlines(edit self, host: Size, stuck: Stuck) {
  var index_of = Map<Size, Size>()
  for place in @hosts[host].residents.keys() {
    var sightline_indexes = List<Size>()
    for satellite in stuck.leavers[place].request.visible {
      seen = @find_host(satellite) else continue
      index = copy index_of.get_or_insert_by(seen, () => @add_sightline(host, to: seen))
      @hosts[host].sightlines[index].resident_count += 1
      @hosts[seen].watchers.push(place)
      sightline_indexes.push(index)
    }

    if sightline_indexes.is_empty() { @hopeless.add(place) }
    @views[place] = View { awaited_count: sightline_indexes.size, sightline_indexes }
  }
}

// Returns the new sightline's index.
fn Waits.add_sightline(edit self, host: Size, to: Size) -> Size {
  index = @hosts[host].sightlines.size
  @hosts[host].sightlines.push(Sightline { to })
  @hosts[host].sees.add(to)
  @hosts[to].seen_from.add(host)
  index
}

// Records that the terminal has left its satellite.
pub fn Waits.remove(edit self, place: Size, stuck: Stuck) {
  host = @home_of(place, stuck)
  _ = @hosts[host].residents.remove(place)
  @hopeless.swap_remove(place)
  view = replace(edit @views[place], View {})
  for index in view.sightline_indexes {
    edit sightline = @hosts[host].sightlines[index]
    sightline.resident_count -= 1
    if sightline.resident_count > 0 { continue }
    seen = sightline.to
    @hosts[host].sees.remove(seen)
    @hosts[seen].seen_from.remove(host)
  }

  if @hosts[host].residents.is_empty() { @stop_waiting_for(host, stuck) }
}

// The host's last resident has left, so no more slots will come free there.
fn Waits.stop_waiting_for(edit self, host: Size, stuck: Stuck) {
  @awaited.remove(host)
  for watcher in @hosts[host].watchers {
    if not stuck.has(watcher) { continue }
    @views[watcher].awaited_count -= 1
    if @views[watcher].awaited_count == 0 { @hopeless.add(watcher) }
  }
}

// Returns the terminals that can gain nothing by waiting. There's at least one, if any is stuck.
//
// A terminal waits for the others that are stuck on a satellite that it sees. If there are none,
// no slot will come free for it. If some wait only for each other, one of them has to let go, and
// that's the first. Everyone else holds on, since the slots that those free may make room.
pub fn Waits.who_gives_up(self, stuck: Stuck) -> List<Size> {
  var giving_up = @hopeless.keys(), undecided = copy @awaited

  // A slot is about to come free on these hosts, so those that wait for them hold on.
  with_hopeless = giving_up.map(place => @home_of(place, stuck))
  undecided.remove_all(@reach(with_hopeless, within: undecided, :backward))

  // Each pass decides a host and all that wait for it. It waits for none that were decided earlier,
  // or it would be among them. So it's in a closed ring unless it waits for one that's still left.
  while undecided.first_from(0) is some(start) {
    waiting = @reach([start], within: undecided, :backward)
    undecided.remove_all(waiting)
    ring = @reach([start], within: waiting, :forward).list()
    if ring.any(host => @hosts[host].sees.has_any(undecided)) { continue }
    firsts = ring.filter_map(host => @hosts[host].residents.first())
    giving_up.push(firsts.min() else panic("an awaited host has a resident"))
  }

  giving_up
}

// Forward is from those that wait to those that they wait for.
type Direction = forward | backward

// Returns these hosts, and all that a chain of sightlines leads to without leaving `within`.
fn Waits.reach(self, starts: [Size], within: BitSet, direction: Direction) -> BitSet {
  var reached = BitSet(), newest = BitSet.of(starts)
  while not newest.is_empty() {
    reached.add_all(newest)
    var next = BitSet()
    for host in newest.iter() {
      match direction {
        :forward => next.add_all(@hosts[host].sees)
        :backward => next.add_all(@hosts[host].seen_from)
      }
    }

    next.retain_all(within)
    next.remove_all(reached)
    newest = next
  }

  reached
}
