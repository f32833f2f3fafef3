// Plants panics under the turn clock. The tests of the whole server are in scenes/, by subject.
import sim
import tasks

// Reading the time panics between these two moments, as a change does when memory is short.
shared type FaultyClock { from: MonotonicTime, until: MonotonicTime }

FaultyClock is Clock {
  forward now, monotonic_micros

  fn monotonic(self) -> MonotonicTime {
    now = Clock.monotonic()
    if @from <= now < @until { panic("a planted fault") }
    now
  }
}

test "after a panic, the turn clock tries again" with Shared = club.new(3, 10s) {
  bob = shared_state.change(Shared, (state, tx) => {
    state.join(edit tx, state.connect(edit tx), "ann")
    client = state.connect(edit tx)
    state.join(edit tx, client, "bob")
    state.start(edit tx, client)
    client
  })

  sim.allow_panics(6)  // one for each second of the fault
  start = Clock.monotonic()
  tasks.cancel_when(
    () => {
      _ = tasks.sleep(14s)
      expect shared_state.read(Shared, state => state.table_of(bob).latest_game().turn) == 0
      _ = tasks.sleep(3s)
      expect shared_state.read(Shared, state => state.table_of(bob).latest_game().turn) == 1
    },
    () => with Clock = FaultyClock { from: start + 9s, until: start + 15s } { keep_time() },
  )
}

type Looks { latest: MonotonicTime? = none }

fn Looks.is_first_at(edit self, now: MonotonicTime) -> Bool { replace(edit @latest, now) != now }

shared port ClockLooks = Looks { is_first_at }

// The first look at the time in each round of the clock panics, and that's the one for main.
shared type ClockFaultyAtMain {}

ClockFaultyAtMain is Clock {
  forward now, monotonic_micros

  fn monotonic(self) -> MonotonicTime {
    now = Clock.monotonic()
    if ClockLooks.is_first_at(now) { panic("a planted fault") }
    now
  }
}

test "a panic at one table doesn't stop the clock at another"
    with Shared = club.new(3, 2s), ClockLooks = Looks {} {
  di = shared_state.change(Shared, (state, tx) => {
    cy = state.connect(edit tx)
    state.open(edit tx, cy, "home", "den", none)
    state.join(edit tx, cy, "cy")
    client = state.connect(edit tx)
    state.go(edit tx, client, "den")
    state.join(edit tx, client, "di")
    state.start(edit tx, client)
    client
  })

  sim.allow_panics(3)  // one for each second
  tasks.cancel_when(
    () => {
      _ = tasks.sleep(3.5s)
      expect shared_state.read(Shared, state => state.table_of(di).latest_game().turn) == 1
    },
    () => with Clock = ClockFaultyAtMain {} { keep_time() },
  )
}
