// Times the scripts' loads.

// A load has to take under two seconds. It's given a scale, and with four times the messages on
// four times the keys, it mustn't take sixteen times as long.
pub fn check_growth<E>(name: Str, load: fn(Size) fails E) fails E {
  small = check_time(name, () => load(1))

  // Scripts run side by side, so one slow try may only be noise.
  for _ in 0..3 {
    large = time(() => load(4))
    Console.print("{name}, four times as large: {large.ms()} ms")
    if large < small * 16 { return }
  }

  panic("four times the load took sixteen times as long")
}

pub fn check_time<E>(name: Str, load: fn() fails E) -> ignorable Duration fails E {
  elapsed = time(load)
  Console.print("{name}: {elapsed.ms()} ms")
  if elapsed >= 2s { panic("it took two seconds or more") }
  elapsed
}

fn time<E>(load: fn() fails E) -> Duration fails E {
  start = Clock.monotonic()
  load()
  Clock.monotonic() - start
}
