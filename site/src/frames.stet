// A test browser draws a frame before every key press, which a real one doesn't. So that a test can
// flip the lever between two frames, the game asks this port whether to skip each one.
pub port Frames {
  is_skipped() -> Bool
}

pub data EveryFrame {}

pub EveryFrame is Frames {
  fn is_skipped(self) -> Bool { false }
}
