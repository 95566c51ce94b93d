{
  "stages": 6,
  "watts": 40,
  "returned_percent": 75,
  "antoine_units": "bar_kelvin",
  "liquids": [
    {
      "name": "pentane", "milliliters": 30,
      "grams_per_milliliter": 0.626, "grams_per_mole": 72.15,
      "antoine": { "a": 3.9892, "b": 1070.617, "c": -40.454 }
    },
    {
      "name": "hexane", "milliliters": 50,
      "grams_per_milliliter": 0.659, "grams_per_mole": 86.18,
      "antoine": { "a": 4.00266, "b": 1171.53, "c": -48.784 }
    },
    {
      "name": "octane", "milliliters": 40,
      "grams_per_milliliter": 0.703, "grams_per_mole": 114.23,
      "antoine": { "a": 4.04867, "b": 1355.126, "c": -63.633 }
    }
  ]
}
