// Limits how fast a room's seats can change hands.
import rate_limit { Bucket, BucketLimit }
import ./game { max_players }
import ./protocol { Refusal }

// Everyone hears of each coming and going, and a new connection starts at a fresh pace. So seats
// are paced too. A join and its leave come to about 300 bytes at most, so four rivals' bursts fill
// under half of an outbox, and after that a player who reads 2 KB a second gains on them.
const seat_pace = BucketLimit { n: 1, per: 1s, burst: 20 }

// A room has an allowance for each seat that it can have. They outlast the seats, so leaving and
// joining again doesn't bring a fresh one.
pub type Allowances { buckets: [Bucket?; max_players] = [none; max_players] }

// Names one of those. This isn't a seat's index, which changes as earlier seats are given up.
pub type AllowanceId = distinct Int

pub fn Allowances.new() -> Allowances { Allowances {} }

pub fn first_free(is_taken: fn(AllowanceId) -> Bool) -> AllowanceId {
  var number = 0
  while is_taken(AllowanceId(number)) { number += 1 }
  AllowanceId(number)
}

pub fn Allowances.spend(edit self, id: AllowanceId, now: MonotonicTime) {
  var bucket = @buckets[Int(id)] else Bucket.full(seat_pace, now)
  if bucket.try_take(seat_pace, now) is :wait(_) {
    fail Refusal { reason: "That seat is changing hands too fast. Try again in a moment." }
  }

  @buckets[Int(id)] = bucket
}
