import ./handover { Cause }
import ./helpers {
  World, all_worlds, busy_world, look_ahead_world, random_world, slots_add_up, textbook_elevation,
}
import ./model

// Follows a run by its events alone, and holds each one to the spec's rules. It does its own
// geometry, and accepts either answer for a satellite within rounding of the minimum elevation.
type Auditor { world: World, links: List<Size?>, time: Duration = 0s }

const rounding_deg = 0.001

fn Auditor.new(take world: World) -> Auditor {
  Auditor { links: List<Size?>.filled(world.places.size, none), world }
}

fn Auditor.degrees_above_minimum(
  self,
  terminal: Size,
  satellite: Size,
  ahead: Duration = 0s,
) -> F64 {
  (latitude, longitude) = @world.places[terminal]
  orbit = @world.scenario.satellites[satellite].orbit
  textbook_elevation(orbit, (@time + ahead).float_seconds(), latitude, longitude)
    - @world.scenario.min_elevation_deg
}

fn Auditor.load(self, satellite: Size) -> Int { @links.count(link => link == satellite) }

fn Auditor.check_claim(edit self, terminal: Size, satellite: Size) {
  expect @degrees_above_minimum(terminal, satellite) > -rounding_deg
  expect @load(satellite) < @world.scenario.slots_per_satellite
  if @world.scenario.min_stay is some(stay)
      and @degrees_above_minimum(terminal, satellite, ahead: stay) < -rounding_deg {
    @check_lasting_ones_are_full(terminal, stay)
  }

  @links[terminal] = satellite
}

fn Auditor.check_lasting_ones_are_full(self, terminal: Size, stay: Duration) {
  for satellite in 0..@world.scenario.satellites.size {
    if @degrees_above_minimum(terminal, satellite) > rounding_deg
        and @degrees_above_minimum(terminal, satellite, ahead: stay) > rounding_deg {
      expect @load(satellite) == @world.scenario.slots_per_satellite
    }
  }
}

fn Auditor.check_release(edit self, terminal: Size, satellite: Size) {
  expect @links[terminal] == satellite
  expect @degrees_above_minimum(terminal, satellite) < rounding_deg
  @links[terminal] = none
}

fn Auditor.check_no_slot_is_free(self, terminal: Size, cause: Cause) {
  var highest = -180.0
  for satellite in 0..@world.scenario.satellites.size {
    height = @degrees_above_minimum(terminal, satellite)
    if height > rounding_deg {
      expect @load(satellite) == @world.scenario.slots_per_satellite
    }

    highest = max(highest, height)
  }

  match cause {
    :no_free_slot => expect highest > -rounding_deg
    :none_in_view => expect highest < rounding_deg
  }
}

fn Auditor.check(edit self, step: Step) {
  @time = step.time
  for event in step.events {
    terminal = event.terminal
    expect model.is_active(@world, @time, terminal) == (event.outcome is not :went_idle(_))
    match event.outcome {
      :handed_over(from, to) => {
        @check_release(terminal, from)
        @check_claim(terminal, to)
      }
      :lost(from, cause) => {
        @check_no_slot_is_free(terminal, cause)
        @check_release(terminal, from)
      }
      :connected(to) => {
        expect @links[terminal] is none
        @check_claim(terminal, to)
      }
      :refused(_) => {}
      :went_idle(from) => {
        expect @links[terminal] == from
        @links[terminal] = none
      }
    }
  }

  for satellite, used in step.occupied { expect used == @load(satellite) }
  for terminal, link in @links {
    causes = step.events.filter_map(event => {
      if event.terminal == terminal and event.outcome is :refused(cause) { cause } else { none }
    })

    if not model.is_active(@world, @time, terminal) {
      expect link is none
    } else if link is some(satellite) {
      expect causes.is_empty() and @degrees_above_minimum(terminal, satellite) > -rounding_deg
    } else {
      expect causes.size == 1
      @check_no_slot_is_free(terminal, causes[0])
    }
  }
}

type UpToFiveSlots = Int where 0 <= it <= 5

test "every step of a run keeps the spec's rules" (seed: u64, slots: UpToFiveSlots) {
  audit(random_world(seed, terminals: 16, slots, duration: 20m))
}

fn audit(world: World) {
  var auditor = Auditor(world)
  run(world.scenario, step => auditor.check(step))
}

test "every step keeps the rules while terminals come and go" (seed: u64) {
  audit(busy_world(seed))
}

test "eventful runs keep the rules while terminals come and go" {
  audit(busy_world(each(model.eventful_seeds)))
}

test "every step keeps the rules while terminals look ahead" (seed: u64) {
  audit(look_ahead_world(seed))
}

test "eventful runs keep the rules while terminals look ahead" {
  audit(look_ahead_world(each(model.eventful_seeds)))
}

test "a long and crowded run has every kind of event, and keeps the rules" {
  world = random_world(7, terminals: 100, slots: 8, duration: 3h)
  var auditor = Auditor(world), events = List<Event>()
  run(world.scenario, step => {
    auditor.check(step)
    events.extend(step.events)
  })

  expect events.any(event => event.outcome is :handed_over(_, _))
  expect events.any(event => event.outcome is :connected(_))
  for cause in Cause.all {
    expect events.any(event => event.outcome is :lost(_, why) and why == cause)
    expect events.any(event => event.outcome == :refused(cause))
  }
}

fn check_slots_against_model(world: World) {
  var held = List<(Duration, List<Size?>)>()
  with Beams = empty_table(world.scenario) {
    run_steps(world.scenario, step => held.push((step.time, Beams.snapshot().links)))
  }

  expect held == model.run(world).map(frame => (frame.time, frame.after))
}

test "after every step, each terminal holds the slot that the plain model gives it" (seed: u64) {
  for world in all_worlds(seed) { check_slots_against_model(world) }
}

test "the slots match the model's in eventful runs" {
  for world in all_worlds(each(model.eventful_seeds)) { check_slots_against_model(world) }
}

test "slots always match connected terminals, and the run is the same, however the cores interleave" {
  var scenario = random_world(7, terminals: 16, slots: 2, duration: 12m).scenario
  if each(false, true) {
    for index, edit terminal in scenario.terminals {
      terminal.windows.push(Window { from: 2m * (index % 5), until: 1m + 2m * (index % 4) })
    }
  }

  var expected = List<Event>(), events = List<Event>()
  run(scenario, step => expected.extend(step.events))

  with Beams = empty_table(scenario) {
    always(
      () => slots_add_up(Beams.snapshot()),
      () => simulate(only: [], () => run_steps(scenario, step => events.extend(step.events))),
    )
  }

  expect events == expected
}

test "the last step is cut short at the end of the run" {
  var steps = List<(Duration, Duration)>()
  scenario = random_world(1, terminals: 0, slots: 1, duration: 5m).scenario
  run(scenario, step => steps.push((step.time, step.length)))
  expect steps == [(0m, 2m), (2m, 2m), (4m, 1m)]
}

test "a terminal that has just been dropped waits behind one that was dropped earlier" {
  // Three terminals stand together, and each of two satellites, passing in turn, has one slot.
  orbit = Orbit { altitude_km: 550, inclination_deg: 0, node_deg: 0, phase_deg: 0 }
  scenario = Scenario {
    satellites: [0.0, -90].map(phase_deg => Satellite {
      name: "s",
      orbit: Orbit { ..orbit, phase_deg },
    }),
    terminals: List.filled(3, Terminal { name: "t", site: Site(0, 0) }),
    slots_per_satellite: 1,
    min_elevation_deg: 10,
    duration: 135m,
    step: 1m,
  }

  var served = List<Size>()
  run(scenario, step => {
    for event in step.events {
      if event.outcome is :connected(_) { served.push(event.terminal) }
    }
  })

  expect served == [0, 1, 2, 0]
}
