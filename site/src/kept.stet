// The highest level earned, as the browser keeps it for all of its tabs. If the browser refuses to
// keep it, play goes on without.

const storage_key = "rootless-vine.level"

pub fn level() -> Size { level_in(Storage.get(:local, storage_key) else "") }

// What's kept is read afresh, since another tab may have earned more.
pub fn raise_to(earned: Size) {
  if earned > level() { _ = Storage.set(:local, storage_key, "{earned}") }
}

pub fn forget() { _ = Storage.set(:local, storage_key, none) }

// Nonsense means the first level. That includes a number far beyond what any play could reach,
// which might leave no room to count on from.
fn level_in(text: Str) -> Size {
  claim result >= 1

  number = text.to_int() else return 1
  if 1 <= number <= i32.max_value() { number } else { 1 }
}

pub proof fn a_level_reads_back(earned: i32) {
  claim if earned >= 1 { level_in("{earned}") == earned }
}

test "nonsense, zero and negative numbers all mean the first level" {
  expect level_in(each("", "moss", "2.5", "[3]", "0", "-3", "72057594037927936")) == 1
  expect level_in("2") == 2 and level_in("12") == 12
}
