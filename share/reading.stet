// What a test tile measured, and how fast that says its crystals grew. Here and in all that's
// worked out from it, every division rounds up, so that zero always means that nothing grew.
import ./temperature { Heat, Temperature }

pub type Minutes = Int where 1 <= it <= 48 * 60, "Enter from 1 to 2,880 minutes, which is 48 hours."

pub type Millimeters = Decimal(1)

// The distance across a crystal.
pub type Width = Millimeters where 0.0 <= it <= 300.0, "Enter a width from 0 to 300 mm."

// Width gained, in micrometers per hour. The limit is the widest crystal in the shortest hold.
pub type Rate = Int where 0 <= it <= 300_000 * 60

// The result of a single-hold test. Its width is 0 if no crystals grew.
pub data Reading { temperature: Temperature, minutes: Minutes, width: Width }

pub fn Reading.heat(self) -> Heat { @temperature.heat() }
pub fn Reading.has_crystals(self) -> Bool { @width.units > 0 }

pub fn Reading.rate(self) -> Rate {
  claim if @width == 0.0 { result == 0 } else { result > 0 }

  // A tenth of a millimeter in a minute is 6,000 micrometers an hour.
  claim is_rounded_up(result, @width.units * 6_000, @minutes)

  micrometers = @width.units * 100
  (micrometers * 60).ceil_div(@minutes)
}

// Whether `whole` is this fraction, rounded up.
pub spec fn is_rounded_up(whole: Int, numerator: Int, denominator: Int) -> Bool {
  0 <= whole * denominator - numerator < denominator
}
