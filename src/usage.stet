// How much data she uses on a plan. The search, its prices for top-ups and their days all count it
// in this one way.
import ./catalog { Coverage, Plan }

// In all, and the part of that which is abroad.
pub data Usage { mb: Int = 0, abroad_mb: Int = 0 }

// A day on which the plan has no network uses none of it.
pub fn Usage.add_day(edit self, mb: Int, coverage: Coverage?) {
  if coverage is not none { @mb += mb }
  if coverage == :abroad { @abroad_mb += mb }
}

pub fn Usage.since(self, earlier: Usage) -> Usage {
  Usage { mb: @mb - earlier.mb, abroad_mb: @abroad_mb - earlier.abroad_mb }
}

// The shortfall, which top-ups have to make up. Data to spare is negative.
pub fn Usage.beyond(self, plan: Plan) -> Usage {
  Usage { mb: @mb - plan.data_mb, abroad_mb: @abroad_mb - plan.abroad_mb }
}
