{
  "stages": 8,
  "watts": 50,
  "returned_percent": 80,
  "antoine_units": "mmhg_celsius",
  "liquids": [
    {
      "name": "benzene", "milliliters": 40,
      "grams_per_milliliter": 0.876, "grams_per_mole": 78.11,
      "antoine": { "a": 6.90565, "b": 1211.033, "c": 220.79 }
    },
    {
      "name": "toluene", "milliliters": 60,
      "grams_per_milliliter": 0.867, "grams_per_mole": 92.14,
      "antoine": { "a": 6.95464, "b": 1344.8, "c": 219.482 }
    }
  ]
}
