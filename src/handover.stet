// How terminals get a slot, move it to another satellite, or lose it.
import ./beams { Beams }

// A terminal that needs a slot, because it has none or because its satellite has set.
pub data Request {
  terminal: Size,
  leaving: Size?,       // The satellite that has set, where it still holds a slot.
  visible: List<Size>,  // The satellites that it may use, best first.
  needed_since: Duration,
}

// Why a terminal has no slot.
pub table Cause | description: Str {
  no_free_slot  | "no free slot"
  none_in_view  | "none in view"
}

pub type Outcome =
  | handed_over(from: Size, to: Size)
  | lost(from: Size, cause: Cause)
  | connected(to: Size)
  | refused(cause: Cause)  // It ends the step without a slot.

pub data Event { terminal: Size, outcome: Outcome }

// Whether one of the requests is this terminal's, and lists just these satellites.
pub spec fn was_asked(requests: [Request], terminal: Int, satellites: [Size]) -> Bool {
  any request in requests {
    request.terminal == terminal and request.visible == satellites
  }
}

fn Request.cause(self) -> Cause {
  if @visible.is_empty() { :none_in_view } else { :no_free_slot }
}

// What becomes of a terminal's old slot if it can't get a new one.
type Fallback = keep | give_up

// Moves the terminal to the best visible satellite that has a free slot, and returns that
// satellite. It's all one step, so nobody sees the terminal between its two slots, and the
// satellites that it found full are still full when it gives up.
fn claim_slot(request: Request, fallback: Fallback) -> Size? {
  // It only claims a slot for this terminal, and on a satellite that it sees.
  claim before Beams.move(terminal, satellites) {
    terminal == request.terminal and satellites == request.visible
  }

  atomic Beams {
    found = Beams.move(request.terminal, request.visible)
    if found is none and fallback is :give_up { Beams.release(request.terminal) }
    found
  }
}

// Lets these terminals take their turns, and returns what happened, in order. Those with a
// connection to save go first. Then those without one try, the longest wait first, so that none is
// left without a slot while a satellite that it sees has one free.
pub fn settle(requests: [Request]) -> List<Event> {
  claim before Beams.move(terminal, satellites) { was_asked(requests, terminal, satellites) }

  var events = hand_over(requests.filter(request => request.leaving is not none))
  saved = Set.of(events.filter_map(event => {
    if event.outcome is :handed_over(_, _) { event.terminal } else { none }
  }))

  waiting = requests.filter(request => not saved.has(request.terminal))
  for request in waiting.sorted_by(each => each.needed_since) {
    outcome: Outcome = match claim_slot(request, :keep) {
      some(to) => :connected(to)
      none => :refused(request.cause())
    }

    events.push(Event { terminal: request.terminal, outcome })
  }

  events
}

// Takes each of these terminals off its satellite. One terminal's move can make room for another,
// so nobody gives up until a whole round has moved nobody.
fn hand_over(take leavers: List<Request>) -> List<Event> {
  claim before Beams.move(terminal, satellites) { was_asked(leavers, terminal, satellites) }

  var events = List<Event>(), fallback = Fallback.keep
  while not leavers.is_empty() {
    var stuck = List<Request>()
    for request in leavers {
      if try_to_leave(request, fallback) is some(outcome) {
        events.push(Event { terminal: request.terminal, outcome })
      } else {
        stuck.push(request)
      }
    }

    if stuck.size == leavers.size { fallback = :give_up }
    leavers = stuck
  }

  events
}

// Returns none if the terminal keeps its old slot for now.
fn try_to_leave(request: Request, fallback: Fallback) -> Outcome? {
  from = request.leaving else panic("only a terminal with a slot can leave it")

  // With no satellite in view there's nothing to wait for, and others may need the slot.
  if_stuck = if request.visible.is_empty() { Fallback.give_up } else { fallback }
  if claim_slot(request, if_stuck) is some(to) { return :handed_over(from, to) }
  if if_stuck is :give_up { :lost(from, request.cause()) } else { none }
}
