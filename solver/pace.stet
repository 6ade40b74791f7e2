// Notices when a descent keeps rebuilding its slopes without getting anywhere.

pub type Pace {
  // The share of its height that the descent has to lose, and how many rebuilds that may take.
  drop: F64,
  patience: Int,
  // The height at the last such drop, and the rebuilds since then.
  mark: F64 = F64.infinity(),
  waited: Int = 0,
}

pub fn Pace.new(drop: F64, patience: Int) -> Pace { Pace { drop, patience } }

pub fn Pace.note_rebuild(edit self, height: F64) {
  if height < @mark * (1.0 - @drop) {
    (@mark, @waited) = (height, 0)
  } else if not @has_stalled() {
    @waited += 1
  }
}

pub fn Pace.has_just_dropped(self) -> Bool { @waited == 0 }

pub fn Pace.has_stalled(self) -> Bool { @waited >= @patience }
