// The setups, stories and generated inputs that the tests of several modules share.
import ./events { Purity }
import ./plateaus { Steadiness }
import ./setup { Setup }
import ./still { Point, Sample }
import ./story { Story }
import ./units
import ./vapor { Curve }

pub const benzene_toluene_file: [u8] = embed "../examples/benzene-toluene.json"
pub const three_alkanes_file: [u8] = embed "../examples/three-alkanes.json"

pub fn benzene_toluene() -> Setup { setup.read(benzene_toluene_file) }
pub fn three_alkanes() -> Setup { setup.read(three_alkanes_file) }

// A hundred times the heat, so that several steps are spoken as each second.
pub fn quick_benzene_toluene() -> Setup { Setup { ..benzene_toluene(), watts: 5000.0 } }

// The command's own band and hold.
pub const usual = Steadiness { band: units.degree, hold: 2m }

// These steps are far longer than the command's, so that a test can afford many runs.
pub const few_steps_per_percent = 2

pub fn story_of(
  setup: Setup,
  steadiness: Steadiness = usual,
  purity: Purity = 95,
  steps_per_percent: Int = few_steps_per_percent,
) -> Story {
  Story.new(setup, steadiness, purity, steps_per_percent)
}

// A made-up sample, whose drop has these shares. Its pot is as hot as its thermometer, and holds a
// picoliter of each liquid.
pub fn sample_at(seconds: F64, celsius: F64, shares: [F64] = [1.0]) -> Sample {
  Sample {
    time: Duration.from_float_seconds(seconds) else panic("a test's times are short"),
    thermometer: still.temperature(celsius),
    on_curve: Point { seconds, celsius },
    pot_temperature: still.temperature(celsius),
    left: List.filled(shares.size, 1),
    log_drop: shares.map(share => share.ln()),
  }
}

// A made-up liquid, for generated tests. It follows Trouton's rule, roughly.
pub data MadeUp { boils_at: BoilingPoint, size: Portion, is_bulky: Bool, is_steep: Bool }

// The natural logarithm of its vapor pressure in atmospheres is its steepness, less a multiple of
// 1 / (celsius + made_up_c).
pub fn MadeUp.steepness(self) -> F64 {
  if @is_steep { 12.0 } else { 9.3 }
}

pub const made_up_c = 220.0

pub fn MadeUp.moles_per_milliliter(self) -> F64 {
  if @is_bulky { 0.006 } else { 0.055 }
}

pub type BoilingPoint = Int where -20 <= it <= 300

pub table Portion | microliters: Int {
  trace           | 1
  little          | 2000
  plenty          | 50_000
  lots            | 300_000
}

pub table Reflux | percent: F64 {
  nothing        | 0.0
  little         | 10.0
  half           | 50.0
  most           | 90.0
  nearly_all     | 99.9
}

pub type Mixture = List<MadeUp> where 1 <= it.size <= 4
pub type FewStages = Int where 0 <= it <= 30
pub data Experiment { mixture: Mixture, stages: FewStages, reflux: Reflux }

pub fn Experiment.setup(self) -> Setup {
  var liquids = List<setup.Liquid>()
  for at, made_up in @mixture {
    a = made_up.steepness()
    liquids.push(setup.Liquid {
      name: "liquid {at + 1}",
      volume: made_up.size.microliters * units.microliter,
      moles_per_milliliter: made_up.moles_per_milliliter(),
      curve: Curve { a, b: a * (F64(made_up.boils_at) + made_up_c), c: made_up_c },
    })
  }

  Setup { ..benzene_toluene(), liquids, stages: @stages, returned_percent: @reflux.percent }
}

pub type BandTenths = Int where 1 <= it <= 50
pub type HoldSeconds = Int where 1 <= it <= 600

pub fn steadiness_of(band: BandTenths, hold: HoldSeconds) -> Steadiness {
  Steadiness { band: band * (units.degree / 10), hold: 1s * hold }
}

pub type Microliters = Int where 1 <= it <= 9000

// How far through a run something is. It may be past the end.
pub type Percent = Int where 0 <= it <= 110

// A delay that suits a run of any length: whole seconds, from 1 up to more than the run takes.
pub data Wait { length: WaitLength }

pub type WaitLength = Int where 0 <= it <= 105

pub fn Wait.delay(self, story: Story) -> Duration {
  run = story.samples[story.samples.size - 1].time
  (run / 10_000 * (@length * @length)).round_down(1s) + 1s
}
