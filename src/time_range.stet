// A stretch of a run, which includes `from` and not `to`.
pub data TimeRange { from: Duration, to: Duration } where 0s <= from < to

pub fn TimeRange.length(self) -> Duration { @to - @from }
