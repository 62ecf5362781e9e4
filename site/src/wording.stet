// How the page words its numbers.
import ./rules/soup { serving }
import ./rules/space { ticks_per_second }

// This rounds down, so that "2.0" is always enough for the couple.
pub fn servings(drops: Int) -> Text { "{drops / serving}.{drops % serving * 10 / serving}" }

pub fn exact_servings(drops: Int) -> Text { (F64(drops) / F64(serving)).to_fixed(2) }

pub fn countdown(ticks: Int) -> Text {
  seconds = max(ticks, 0).ceil_div(ticks_per_second)
  "{seconds / 60}:{(seconds % 60).zero_pad(2)}"
}

pub fn time(tenths: Int) -> Text { "{tenths / 10}.{tenths % 10} s" }

pub fn stars(earned: Int) -> Text { "★".repeat(earned) + "☆".repeat(3 - earned) }

expect [360, 40, 39, 0].map(servings) == ["18.0", "2.0", "1.9", "0.0"]
expect [10800, 3899, 1, -90].map(countdown) == ["3:00", "1:05", "0:01", "0:00"]
expect [231, 430, 1005].map(time) == ["23.1 s", "43.0 s", "100.5 s"]
