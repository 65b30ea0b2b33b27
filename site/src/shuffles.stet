// A page test can't choose the browser's random numbers. So that it can play a batch that it knows,
// the game asks this port for each shuffle.
import ./scheduler { Shuffle, shuffle_count }

pub port Shuffles {
  pick() -> Shuffle
}

pub data AnyShuffle {}

pub AnyShuffle is Shuffles {
  fn pick(self) -> Shuffle { Random.below(shuffle_count) }
}
