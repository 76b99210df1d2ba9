// Returns a draft whose nearer people haven't been seated first yet. The search is cut short, so
// that there's much to put right.
pub fn unfinished_draft(district: District, reach: Reach, limits: Limits) -> Draft {
  draft_before_reseating(district, reach, limits, effort: :stop_after(0))
}
