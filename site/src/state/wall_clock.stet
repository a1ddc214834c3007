// The device's date and time. It's behind a port so that a test can make it jump, as it does when
// the device wakes or its clock is set.
pub port WallClock {
  now() -> Moment
}

pub data DeviceClock {}

pub DeviceClock is WallClock {
  fn now(self) -> Moment { Clock.now() }
}
