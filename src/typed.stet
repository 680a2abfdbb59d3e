// Reads the numbers that a planner types, and says what's allowed when one is refused.
import ./decibels { Db, Dbm, Loss }
import ./network { JointCount, Meters, max_joints, max_meters }

pub data Invalid { message: Text }

fn refuse(wanted: Str) -> Invalid { Invalid { message: "Enter {wanted}." } }

pub fn meters(entry: Str) -> Meters {
  if entry.to_int() is some(number) and Meters.of(number) is some(value) { return value }
  fail refuse("a whole number of meters from 0 to {max_meters.with_commas()}")
}

pub fn joint_count(entry: Str) -> JointCount {
  if entry.to_int() is some(number) and JointCount.of(number) is some(value) { return value }
  fail refuse("a whole number from 0 to {max_joints.with_commas()}")
}

pub fn loss(entry: Str) -> Loss {
  if Db.read(entry) is some(number) and Loss.of(number) is some(value) { return value }
  fail refuse("a number of dB from 0 to 100, with up to three places")
}

pub fn dbm(entry: Str) -> Dbm {
  if Db.read(entry) is some(number) and Dbm.of(number) is some(value) { return value }
  fail refuse("a number of dBm from -100 to 100, with up to three places")
}
