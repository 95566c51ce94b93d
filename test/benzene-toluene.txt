The pot starts with 40 milliliters of benzene and 60 milliliters of toluene.
There are 8 events. Times count from the first drop, and percentages are by volume.
Event 1 comes at the start. The first drop falls at 80.2 degrees Celsius. It is 99.8 percent benzene and 0.2 percent toluene.
Event 2 comes at the start. A plateau begins. The thermometer stays between 80.2 and 81.2 degrees Celsius for 16 minutes 48 seconds.
Event 3 comes at 16 minutes 48 seconds. A rise begins. The thermometer climbs from 81.2 to 109.6 degrees Celsius in 18 minutes 7 seconds.
Event 4 comes at 17 minutes 56 seconds. The drops are now less than 95 percent benzene, at 82.2 degrees Celsius.
Event 5 comes at 23 minutes 42 seconds. The main liquid in the drops becomes toluene, at 97.5 degrees Celsius.
Event 6 comes at 34 minutes 16 seconds. The drops are now at least 95 percent toluene, at 109.4 degrees Celsius.
Event 7 comes at 34 minutes 55 seconds. A plateau begins. The thermometer stays between 109.6 and 110.6 degrees Celsius for 20 minutes 1 second.
Event 8 comes at 54 minutes 56 seconds. The heat is turned off at 110.6 degrees Celsius, with 5 milliliters left in the pot.
