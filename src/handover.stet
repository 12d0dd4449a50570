// How terminals get a slot, move it to another satellite, or lose it.
import ./beams { Beams }
import ./rounds { Rounds }

// A terminal that needs a slot, because it has none or because its satellite has set.
pub data Request {
  terminal: Size,
  leaving: Size?,       // The satellite that has set, where it still holds a slot.
  visible: List<Size>,  // The satellites that it may use, best first.
  needed_since: Duration,
}

// The request of a terminal that has to leave a satellite, and that satellite.
pub data Leaver { request: read Request, from: Size }

// Why a terminal has no slot.
pub table Cause | description: Str {
  no_free_slot  | "no free slot"
  none_in_view  | "none in view"
}

pub type Outcome =
  | handed_over(from: Size, to: Size)
  | lost(from: Size, cause: Cause)
  | connected(to: Size)
  | refused(cause: Cause)   // It ends the step without a slot.
  | went_idle(from: Size?)  // It wants no slot now, and has released any that it had.

pub data Event { terminal: Size, outcome: Outcome }

// Whether one of the requests is this terminal's, and lists just these satellites.
pub spec fn was_asked(requests: [Request], terminal: Int, satellites: [Size]) -> Bool {
  any request in requests {
    request.terminal == terminal and request.visible == satellites
  }
}

// Whether the event says how one of these requests fared.
pub spec fn answers_one_of(requests: [Request], event: Event) -> Bool {
  event.outcome is not :went_idle(_)
    and any request in requests { request.terminal == event.terminal }
}

// Whether the table of slots gave the answer that this event reports.
pub spec fn is_borne_out(event: Event) -> Bool {
  any Beams.move(terminal, satellites) returned found {
    terminal == event.terminal and match event.outcome {
      :handed_over(_, to) | :connected(to) => found == to
      :lost(_, cause) | :refused(cause) =>
        found is none and (cause is :none_in_view) == satellites.is_empty()
      :went_idle(_) => false
    }
  }
}

// Whether the events say that this terminal got a slot, or that it ends the step without one.
pub spec fn has_ending(events: [Event], terminal: Int) -> Bool {
  any event in events {
    event.terminal == terminal and event.outcome is not :lost(_, _)
  }
}

// Whether the events say that this terminal lost its slot.
pub spec fn has_loss(events: [Event], terminal: Int) -> Bool {
  any event in events { event.terminal == terminal and event.outcome is :lost(_, _) }
}

pub fn Request.as_leaver(self) -> Leaver? { Leaver { request: self, from: try @leaving } }

fn Request.cause(self) -> Cause {
  if @visible.is_empty() { :none_in_view } else { :no_free_slot }
}

// What becomes of a terminal's old slot if it can't get a new one.
pub type Fallback = keep | give_up

// Moves the terminal to the best visible satellite that has a free slot, and returns that
// satellite. It's all one step, so nobody sees the terminal between its two slots, and the
// satellites that it found full are still full when it gives up.
fn claim_slot(request: Request, fallback: Fallback) -> Size? {
  // It only claims a slot for this terminal, and on a satellite that it sees.
  claim before Beams.move(terminal, satellites) {
    terminal == request.terminal and satellites == request.visible
  }

  // It only gives up this terminal's slot, and just after finding all of those full.
  claim before Beams.release(terminal) {
    terminal == request.terminal and last Beams.move(terminal) returned none
  }

  claim any Beams.move(terminal, satellites) returned found {
    terminal == request.terminal and satellites == request.visible and found == result
  }

  atomic Beams {
    found = Beams.move(request.terminal, request.visible)
    if found is none and fallback is :give_up { Beams.release(request.terminal) }
    found
  }
}

// Lets these terminals take their turns, and returns what happened, in order. Those with a
// connection to save go first. Then those without one try, the longest wait first, so that none is
// left without a slot while a satellite that it sees has one free.
pub fn settle(requests: [Request]) -> List<Event> {
  claim before Beams.move(terminal, satellites) { was_asked(requests, terminal, satellites) }
  claim every event in result { is_borne_out(event) }
  claim every Beams.release(terminal) returned _ { has_loss(result, terminal) }
  claim every event in result { answers_one_of(requests, event) }
  claim every request in requests { has_ending(result, request.terminal) }

  var events = hand_over(requests)
  saved = Set.of(events.filter_map(event => {
    if event.outcome is :handed_over(_, _) { event.terminal } else { none }
  }))

  waiting = requests.filter(request => not saved.has(request.terminal))
  for request in waiting.sorted_by(each => each.needed_since) {
    outcome: Outcome = match claim_slot(request, :keep) {
      some(to) => :connected(to)
      none => :refused(request.cause())
    }

    events.push(Event { terminal: request.terminal, outcome })
  }

  events
}

// Takes each of these terminals that has a slot off its satellite. One terminal's move can make
// room for another, so nobody gives up until a whole round has moved nobody, and then only those
// that have to.
fn hand_over(requests: [Request]) -> List<Event> {
  claim before Beams.move(terminal, satellites) { was_asked(requests, terminal, satellites) }
  claim every event in result { is_borne_out(event) }
  claim every Beams.release(terminal) returned _ { has_loss(result, terminal) }
  claim every event in result { answers_one_of(requests, event) }

  // Unless it's crowded, the first round is the only one.
  var events = List<Event>(), stuck = List<Leaver>()
  for request in requests {
    invariant every each in stuck { requests.has(each.request) }
    invariant every event in events { answers_one_of(requests, event) }

    leaver = request.as_leaver() else continue

    // With no satellite in view there's nothing to wait for, and others may need the slot.
    fallback: Fallback = if request.visible.is_empty() { :give_up } else { :keep }
    match try_to_leave(leaver, fallback) {
      some(event) => events.push(event)
      none => stuck.push(leaver)
    }
  }

  var rounds = Rounds(stuck)
  while rounds.next_turn() is some(turn) {
    if try_to_leave(stuck[turn.place], turn.fallback) is some(event) {
      events.push(event)
      rounds.record_departure(turn.place)
    } else {
      rounds.record_stay(turn.place)
    }
  }

  events
}

// Returns none if the terminal keeps its old slot for now.
fn try_to_leave(leaver: Leaver, fallback: Fallback) -> Event? {
  outcome: Outcome = match (claim_slot(leaver.request, fallback), fallback) {
    (some(to), _) => :handed_over(leaver.from, to)
    (none, :give_up) => :lost(leaver.from, leaver.request.cause())
    (none, :keep) => return none
  }

  Event { terminal: leaver.request.terminal, outcome }
}
