// Takes a draft through its stages in order: the random search, and then the repairs.
import random
import ./district { District }
import ./draft { Draft }
import ./plan { Limits }
import ./repairs
import ./search { Effort }
import ./travel { Reach }
import ./without_hiring

// The seed is fixed, so that the same survey always gets the same plan.
const seed = 1

// Returns the days and the bookings that the plan will have.
pub fn finished_draft(district: District, reach: Reach, limits: Limits, effort: Effort) -> Draft {
  var draft = draft_before_reseating(district, reach, limits, effort)
  repairs.seat_nearer_first(edit draft)
  draft
}

// This may still seat farther people while nearer ones wait, so it stays private.
fn draft_before_reseating(
  district: District,
  reach: Reach,
  limits: Limits,
  effort: Effort,
) -> Draft {
  var draft = Draft(district, reach, limits), rng = random.new(seed)

  // The priority villages are planned for alone, and nothing later lowers how many they have
  // served.
  var villages = draft.admit(is_priority: true)
  search.improve(edit draft, villages, :coverage, effort, edit rng)
  villages.append(draft.admit(is_priority: false))
  if draft.is_hiring() {
    without_hiring.adopt_unless_worse(edit draft, limits, effort)
  }

  search.improve(edit draft, villages, :coverage, effort, edit rng)
  search.improve(edit draft, villages, :coverage_then_travel, effort, edit rng)
  repairs.take_better_camps(edit draft, villages, :free)
  draft
}
