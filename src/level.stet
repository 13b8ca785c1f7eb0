// Levels in decibels: what a fader or a send is set to, and how gains are written and summed.

// Exact, so that gains add up along a path with no rounding.
pub type Db = Decimal(2)

// The range is far past any desk's. It keeps a sum of gains exact to 0.01 dB in a float.
pub type Setting = Db where -1000 <= it <= 1000

// `off` is minus infinity.
pub type Level = off | db(Setting)

pub const unity: Level = :db(0)

// Reads a level such as "-6", "+2.5dB" or "-inf".
pub fn parse(word: Str) -> Level? {
  lower = word.lower_ascii()
  number = lower.trim_suffix("db")
  if number is "-inf" | "-∞" | "off" { return :off }
  :db(try Setting.of(try Db.read(number)))
}

// Writes the level as briefly as `parse` reads it.
pub Level is Shown {
  fn text(self) -> Text {
    :db(db) = self else return "-inf"
    format_gain(db).without_trailing_zeros()
  }
}

// Writes a gain with its sign and two places. A gain of none is silence.
pub fn format_gain(gain: Db?) -> Text {
  db = gain else return "-inf"
  if db > 0 { "+{db}" } else { "{db}" }
}

// Returns the gain of two signals that are summed as amplitudes, all in dB. It works from their
// difference, since the amplitudes of a long path can be too large or too small for a float.
pub fn amplitude_sum_db(a: F64, b: F64) -> F64 {
  // The prover can't follow `pow` or `log10`. The range keeps the plain formula within a float's.
  tested claim if a.abs() <= 5000.0 and b.abs() <= 5000.0 {
    (result - 20.0 * (F64(10).pow(a / 20.0) + F64(10).pow(b / 20.0)).log10()).abs() <= 1e-9
  }

  max(a, b) + 20.0 * (1.0 + F64(10).pow(-(a - b).abs() / 20.0)).log10()
}
