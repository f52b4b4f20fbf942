// Decides which photographs each attempt is for. A photograph is a position in the request.
//
// Those that are set aside need no list of their own, as they're the undelivered ones that aren't
// on the next list.
import ./photo { Outcome }

pub type Retries = Int where it >= 0, "has to be 0 or more"

pub type Plan {
  // The next attempt's photographs. It's empty once the run is over.
  pub readonly list: List<Size>,
  // Whether that's a photograph's attempt alone. Another list may just happen to have only one.
  is_alone: Bool = false,
  // For each photograph, whether it has had its attempt alone.
  pub readonly was_alone: List<Bool>,
  // How many more attempts may fail with another to follow. It's -1 once one too many has.
  retries_left: Int,
}
  claim every photo in @list { photo < @was_alone.size }
  // None gets two attempts alone.
  claim if @is_alone {
    @list.size <= 1 and every photo in @list { not @was_alone[photo] }
  }

// The most attempts that can still be made, however many retries are left.
spec fn most_attempts(plan: Plan) -> Int {
  plan.was_alone.count(was => not was) + if plan.is_alone { 0 } else { plan.list.size }
}

// `outcomes` has one for each requested photograph.
pub fn Plan.new(outcomes: [Outcome], retries: Retries) -> Plan {
  claim every photo, outcome in outcomes { result.list.has(photo) == (outcome is not :delivered) }
  claim result.was_alone.size == outcomes.size and not result.was_alone.has(true)
  claim result.retries_left == retries and most_attempts(result) <= 2 * outcomes.size

  Plan {
    list: undelivered(outcomes),
    was_alone: List.filled(outcomes.size, false),
    retries_left: retries,
  }
}

fn undelivered(outcomes: [Outcome]) -> List<Size> {
  photos = List.filled_by(outcomes.size, photo => Size(photo))
  photos.filter(photo => outcomes[photo] is not :delivered)
}

pub fn Plan.has_run_out(self) -> Bool { @retries_left < 0 }

// Takes the end of the attempt for `list`, and chooses the next.
pub fn Plan.advance(edit self, outcomes: [Outcome], has_crashed: Bool) {
  require not @list.is_empty(), outcomes.size == @was_alone.size

  // The attempts come to an end.
  claim 0 <= most_attempts(self) < most_attempts(old self)

  // While retries last, they end only when every undelivered photograph has been tried alone.
  claim if @list.is_empty() and @retries_left >= 0 {
    every photo, outcome in outcomes { outcome is :delivered or @was_alone[photo] }
  }

  claim @was_alone.size == outcomes.size and every photo, was in old @was_alone {
    @was_alone[photo] == (was or old @is_alone and old @list == [photo])
  }

  // Only a failed attempt uses up a retry, and none follows one failure too many.
  claim if every photo in old @list { outcomes[photo] is :delivered } {
    @retries_left == old @retries_left
  } else {
    @retries_left == old @retries_left - 1
  }

  claim if @retries_left < 0 { @list.is_empty() }
  claim every photo in @list { outcomes[photo] is not :delivered }

  if @is_alone { @was_alone[@list[0]] = true }
  if @list.any(photo => outcomes[photo] is not :delivered) { @retries_left -= 1 }

  missing = @list.filter(photo => outcomes[photo] is :missing)
  if @retries_left < 0 {
    @list = []
  } else if has_crashed and missing.size > 1 {
    // The first may be what crashed the exporter, before it had written anything.
    @list = missing[1..]
  } else {
    @is_alone = true
    @list = undelivered(outcomes).filter(photo => not @was_alone[photo]).first_items(1)
  }
}
