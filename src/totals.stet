// A session's running totals.
import ./grading { Grade, WeightClass }
import ./levels { Level }

pub const recent_count = 5

// The totals for one phase, P or S.
pub type Tally {
  pub readonly class_counts: [Int; 5] = [0; 5],
  pub readonly error_sum: Int = 0,
  pub readonly recent_errors: List<Size> = [],  // the latest few, oldest first
}
  claim @recent_errors.size == min(@class_counts.sum(), recent_count)

pub fn Tally.new() -> Tally { Tally {} }

pub fn Tally.count(self) -> Int { @class_counts.sum() }

pub spec fn Tally.is_empty(self) -> Bool {
  @error_sum == 0 and @recent_errors.is_empty() and every count in @class_counts { count == 0 }
}

// Whether `after` is `before` with just this one pick added.
pub spec fn adds_one(before: Tally, graded: Grade, after: Tally) -> Bool {
  error = (graded.pick - graded.onset).abs()
  after.error_sum == before.error_sum + error
    and after.recent_errors == before.recent_errors.last_items(4) + [error]
    and every class: WeightClass {
      after.class_counts[class]
        == before.class_counts[class] + if class == graded.class() { 1 } else { 0 }
    }
}

pub fn Tally.add(edit self, graded: Grade) {
  claim adds_one(old self, graded, self)

  @class_counts[graded.class()] += 1
  @error_sum += graded.error()
  @recent_errors.push(graded.error())
  if @recent_errors.size > recent_count { _ = @recent_errors.remove(0) }
}

// Whether there are five picks or more, and the latest five are all in class 0 or 1.
pub fn Tally.is_on_target(self) -> Bool {
  @count() >= recent_count and @recent_errors.all(error => grading.weight_class(error) <= 1)
}

pub data LevelTotals { p: Tally = Tally(), s: Tally = Tally() }

// Each level has its own, so that moving up doesn't look like getting worse.
pub type Totals { by_level: [LevelTotals; 3] = [LevelTotals {}, LevelTotals {}, LevelTotals {}] }

pub fn Totals.new() -> Totals { Totals {} }

pub fn Totals.at(self, level: Level) -> read LevelTotals { @by_level[Int(level)] }

pub fn Totals.add(edit self, level: Level, p: Grade, s: Grade) {
  edit totals = @by_level[Int(level)]
  totals.p.add(p)
  totals.s.add(s)
}
