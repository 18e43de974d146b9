// Tests count time in hours from the start of 2026.
pub fn hour(count: Int) -> Moment { Moment.from_seconds(1_767_225_600 + count * 3600) }
