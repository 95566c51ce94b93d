// Real liquids as a handbook gives them, and setup files that are made of them.

// The density is in grams per milliliter, and the mass in grams per mole. The rest is for Antoine's
// equation, and a liquid has two rows if the tests use two fits.
pub table Chemical | density: F64 | mass: F64 | a: F64  | b: F64   | c: F64  | scale: Scale {
  acetone          | 0.791        | 58.08     | 7.11714 | 1210.595 | 229.664 | :mmhg_celsius
  benzene          | 0.876        | 78.11     | 6.90565 | 1211.033 | 220.79  | :mmhg_celsius
  butanol          | 0.806        | 74.12     | 7.47431 | 1314.188 | 186.5   | :mmhg_celsius
  chloroform       | 1.489        | 119.38    | 6.95465 | 1170.966 | 226.232 | :mmhg_celsius
  cold_chloroform  | 1.489        | 119.38    | 6.4934  | 929.44   | 196.03  | :mmhg_celsius
  cyclohexane      | 0.779        | 84.16     | 6.8413  | 1201.53  | 222.65  | :mmhg_celsius
  decane           | 0.73         | 142.28    | 6.94365 | 1495.17  | 193.86  | :mmhg_celsius
  ethyl_acetate    | 0.902        | 88.11     | 7.10179 | 1244.95  | 217.88  | :mmhg_celsius
  glycol           | 1.113        | 62.07     | 8.0908  | 2088.9   | 203.5   | :mmhg_celsius
  hexane           | 0.659        | 86.18     | 4.00266 | 1171.53  | -48.784 | :bar_kelvin
  methanol         | 0.792        | 32.04     | 8.08097 | 1582.271 | 239.726 | :mmhg_celsius
  nist_octane      | 0.703        | 114.23    | 4.04867 | 1355.126 | -63.633 | :bar_kelvin
  nist_pentane     | 0.626        | 72.15     | 3.9892  | 1070.617 | -40.454 | :bar_kelvin
  nitrogen         | 0.807        | 28.013    | 3.7362  | 264.651  | -6.788  | :bar_kelvin
  octane           | 0.703        | 114.23    | 6.91868 | 1351.99  | 209.155 | :mmhg_celsius
  oxygen           | 1.141        | 31.999    | 3.9523  | 340.024  | -4.144  | :bar_kelvin
  pentane          | 0.626        | 72.15     | 6.87632 | 1075.78  | 233.205 | :mmhg_celsius
  toluene          | 0.867        | 92.14     | 6.95464 | 1344.8   | 219.482 | :mmhg_celsius
  water            | 0.998        | 18.015    | 8.07131 | 1730.63  | 233.426 | :mmhg_celsius
  xylene           | 0.861        | 106.17    | 6.99052 | 1453.43  | 215.307 | :mmhg_celsius
}

pub type Scale = mmhg_celsius | bar_kelvin

// `still` has the file's other fields, and each liquid comes with its milliliters.
pub fn setup_file(still: Str, liquids: [(Chemical, F64)]) -> Text {
  entries = liquids.map(((chemical, milliliters)) => {
    """
      \{"name": "{chemical.label()}", "milliliters": {milliliters},
        "grams_per_milliliter": {chemical.density}, "grams_per_mole": {chemical.mass},
        "antoine": \{"a": {chemical.a}, "b": {chemical.b}, "c": {chemical.c}}}
      """
  })

  "\{{still}, \"antoine_units\": \"{liquids[0].0.scale.name}\", \"liquids\": [{entries.join(",\n")}]}"
}

table Chemical.label(self) -> Str {
  :butanol         => "(±)-2-butanol"
  :cold_chloroform => "chloroform"
  :ethyl_acetate   => "ethyl acetate"
  :nist_octane     => "octane"
  :nist_pentane    => "pentane"
  else             => @name
}
