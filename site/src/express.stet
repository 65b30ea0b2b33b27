// The express service, which hurries the last strays of a batch round their loops.
import ./batch { Batch }
import ./tangle { Chute, Spring }

// An express goes round any loop in this time.
pub const express_ms = 3000

// The service opens as the last invitation first reaches the first gate.
pub fn opens_at(batch: Batch) -> Int {
  claim every one in batch.invitations { one.posted_at + batch.tangle.feed.ms <= result }
  claim any one in batch.invitations { one.posted_at + batch.tangle.feed.ms == result }

  batch.invitations[batch.invitations.size - 1].posted_at + batch.tangle.feed.ms
}

// The loop as an envelope takes it, if the spring throws it up at this time. An express follows the
// same line in less time.
pub fn way_up(spring: Spring, time: Int, batch: Batch) -> Chute {
  claim if opens_at(batch) <= time {
    result.ms == 3000 and result.id == spring.up.id and result.to == spring.up.to
  } else {
    result == spring.up
  }

  if time >= opens_at(batch) { Chute { ..spring.up, ms: express_ms } } else { spring.up }
}
