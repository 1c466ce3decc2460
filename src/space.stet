// Shares an allowance of disk space between saving and merging. Both reserve room before they
// write.

// `stored` counts every data file on the disk, including those that are only kept for a reader.
pub type Space {
  pub readonly allowance: Size,
  pub readonly stored: Size,
  pub readonly for_saving: Size = 0,
  pub readonly for_merging: Size = 0,
}
  claim @stored + @for_saving + @for_merging <= @allowance

// Returns none if the files already take more than the allowance.
pub fn Space.of(allowance: Size, stored: i128) -> Space? {
  require stored >= 0

  if stored <= allowance { Space { allowance, stored: Size(stored) } } else { none }
}

pub fn Space.room(self) -> Size { @allowance - @stored - @for_saving - @for_merging }

// A merge needs room before it can free any, so a save has to leave `headroom` for merges. What
// they have already reserved counts toward that.
pub fn Space.try_start_save(edit self, bytes: Size, headroom: Size) -> Bool {
  claim result == old (bytes <= @room() and bytes + headroom <= @room() + @for_merging)
  claim @for_saving == old @for_saving + if result { bytes } else { 0 }

  // Saving never takes the room that merging will need.
  claim if result { @allowance - @stored - @for_saving >= headroom }

  if @stored + @for_saving + bytes + max(headroom, @for_merging) > @allowance { return false }
  @for_saving += bytes
  true
}

pub fn Space.finish_save(edit self, bytes: Size) {
  require bytes <= @for_saving

  @for_saving -= bytes
  @stored += bytes
}

pub fn Space.cancel_save(edit self) { @for_saving = 0 }

pub fn Space.start_merge(edit self, bytes: Size) {
  require bytes <= @room()

  @for_merging += bytes
}

// The inputs go on counting until they're removed.
pub fn Space.finish_merge(edit self, reserved: Size, written: Size) {
  require written <= reserved <= @for_merging

  @for_merging -= reserved
  @stored += written
}

pub fn Space.release(edit self, bytes: Size) {
  require bytes <= @stored

  @stored -= bytes
}

test "saves leave room for a merge, and get back what it frees" {
  expect Space.of(100, 101) is none
  var space = Space.of(100, 60) else panic("it fits")
  expect not space.try_start_save(16, 25) and space.try_start_save(10, 25)
  space.finish_save(10)

  space.start_merge(20)
  expect not space.try_start_save(6, 25) and space.try_start_save(5, 25)
  space.finish_merge(20, 8)
  expect space.room() == 17
  space.release(20)
  expect space.room() == 37
}
