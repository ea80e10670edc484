// The sheet that the pointer is on, which is picked out wherever it's shown.

pub var number: Int? = none

pub fn point_at(sheet: Int?) { @number = sheet }
