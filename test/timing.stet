// Times the scripts' loads.

// Scripts run side by side, so one slow attempt may only be noise.
const attempts = 3

// Waiting for a core can add this much, so a shorter time says nothing about growth.
const shortest = 10ms

// A load has to take under two seconds. Returns how long it took.
pub fn check_time<E>(name: Str, load: fn() fails E) -> ignorable Duration fails E {
  elapsed = time(load)
  Console.print("{name}: {elapsed.ms()} ms")
  if elapsed >= 2s { panic("it took two seconds or more") }
  elapsed
}

// The same, for a load that's given a scale. With four times the messages on four times the keys,
// it mustn't take sixteen times as long.
pub fn check_growth<E>(name: Str, load: fn(Size) fails E) fails E {
  small = check_time(name, () => load(1))
  for _ in 0..attempts {
    large = time(() => load(4))
    Console.print("{name}, four times as large: {large.ms()} ms")
    if large < max(small, shortest) * 16 { return }
  }

  panic("four times the load took sixteen times as long")
}

// For two ways to do the same work.
pub fn check_no_slower<E>(name: Str, load: fn() fails E, than: fn() fails E) fails E {
  for _ in 0..attempts {
    (elapsed, other) = (time(load), time(than))
    Console.print("{name}: {elapsed.ms()} ms against {other.ms()} ms")
    if elapsed < other * 10 { return }
  }

  panic("it took ten times as long")
}

fn time<E>(load: fn() fails E) -> Duration fails E {
  start = Clock.monotonic()
  load()
  Clock.monotonic() - start
}
