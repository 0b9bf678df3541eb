// Only one tab tends the dish at a time, since two would each grow their own mold and save over the
// other's.

pub var is_elsewhere = false

pub fn stand_aside() { @is_elsewhere = true }

pub fn resume() { @is_elsewhere = false }
