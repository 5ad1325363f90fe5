// The terms that the mutual gives to all of its members.
import json { Json }

pub type Days = Int where it >= 0

pub data Terms {
  grace_days: Days = 0,  // How long after one of its policies ends it still takes reports.
}

pub Terms is Json
