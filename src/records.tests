// Builds records by hand, for rules.tests. No method of Records could break the rules about them.
pub fn records_with(attempts: [Attempt], confirmed: Map<Text, Int> = Map()) -> Records {
  Records { confirmed, attempts }
}

test "a job's start and finish never move" {
  var before = Records(), after = Records()
  before.start("pour", "sam", 5)
  after.start("pour", "sam", 5)
  after.finish("pour", 9)
  expect after.keeps_times_of(before) and not before.keeps_times_of(after)

  before.finish("pour", 10)
  expect not after.keeps_times_of(before)

  var restarted = Records()
  restarted.start("pour", "sam", 6)
  restarted.finish("pour", 10)
  expect not restarted.keeps_times_of(before) and not Records().keeps_times_of(before)
}
