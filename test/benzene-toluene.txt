The pot starts with 40 milliliters of benzene and 60 milliliters of toluene.
The pressure is 101.325 kilopascals, and the heater gives 50 watts.
The column has 8 stages above the pot, and 80 percent of the condensed vapor is returned.
By itself, benzene boils at 80.1 degrees Celsius.
By itself, toluene boils at 110.6 degrees Celsius.
A plateau has to stay within a band of 1 degree Celsius for 2 minutes.
There are 8 events. Times count from the first drop, and percentages are by volume.
Event 1 comes at the start. The first drop falls at 80.2 degrees Celsius. It is 99.8 percent benzene and 0.2 percent toluene.
The pot is at 93.8 degrees Celsius, and holds 100 milliliters, which is 60 percent toluene and 40 percent benzene.
Stage 1, just above the pot, is at 89.9 degrees Celsius. Its liquid is 53.6 percent benzene and 46.4 percent toluene.
Stage 2 is at 86.3 degrees Celsius. Its liquid is 68.3 percent benzene and 31.7 percent toluene.
Stage 3 is at 83.6 degrees Celsius. Its liquid is 80.9 percent benzene and 19.1 percent toluene.
Stage 4 is at 81.9 degrees Celsius. Its liquid is 89.6 percent benzene and 10.4 percent toluene.
Stage 5 is at 81 degrees Celsius. Its liquid is 94.7 percent benzene and 5.3 percent toluene.
Stage 6 is at 80.5 degrees Celsius. Its liquid is 97.4 percent benzene and 2.6 percent toluene.
Stage 7 is at 80.3 degrees Celsius. Its liquid is 98.8 percent benzene and 1.2 percent toluene.
Stage 8, at the top, is at 80.2 degrees Celsius. Its liquid is 99.5 percent benzene and 0.5 percent toluene.
Event 2 comes at the start. A plateau begins. The thermometer stays between 80.2 and 81.2 degrees Celsius for 16 minutes 48 seconds.
The drops are 99.8 percent benzene and 0.2 percent toluene.
This lasts until 16 minutes 48 seconds, and yields 27.1 milliliters, which is 99.4 percent benzene and 0.6 percent toluene.
The pot is at 93.8 degrees Celsius, and holds 100 milliliters, which is 60 percent toluene and 40 percent benzene.
Stage 1, just above the pot, is at 89.9 degrees Celsius. Its liquid is 53.6 percent benzene and 46.4 percent toluene.
Stage 2 is at 86.3 degrees Celsius. Its liquid is 68.3 percent benzene and 31.7 percent toluene.
Stage 3 is at 83.6 degrees Celsius. Its liquid is 80.9 percent benzene and 19.1 percent toluene.
Stage 4 is at 81.9 degrees Celsius. Its liquid is 89.6 percent benzene and 10.4 percent toluene.
Stage 5 is at 81 degrees Celsius. Its liquid is 94.7 percent benzene and 5.3 percent toluene.
Stage 6 is at 80.5 degrees Celsius. Its liquid is 97.4 percent benzene and 2.6 percent toluene.
Stage 7 is at 80.3 degrees Celsius. Its liquid is 98.8 percent benzene and 1.2 percent toluene.
Stage 8, at the top, is at 80.2 degrees Celsius. Its liquid is 99.5 percent benzene and 0.5 percent toluene.
Event 3 comes at 16 minutes 48 seconds. A rise begins. The thermometer climbs from 81.2 to 109.6 degrees Celsius in 18 minutes 7 seconds.
The drops are 97.5 percent benzene and 2.5 percent toluene.
This lasts until 34 minutes 55 seconds, and yields 31.2 milliliters, which is 59 percent toluene and 41 percent benzene.
The thermometer passes the halfway mark, 95.4 degrees Celsius, at 22 minutes 49 seconds.
The total collected by this event is 27.1 milliliters.
The pot is at 101.9 degrees Celsius, and holds 72.9 milliliters, which is 82.1 percent toluene and 17.9 percent benzene.
Stage 1, just above the pot, is at 100.7 degrees Celsius. Its liquid is 79.4 percent toluene and 20.6 percent benzene.
Stage 2 is at 98.8 degrees Celsius. Its liquid is 74.4 percent toluene and 25.6 percent benzene.
Stage 3 is at 95.8 degrees Celsius. Its liquid is 66.1 percent toluene and 33.9 percent benzene.
Stage 4 is at 91.9 degrees Celsius. Its liquid is 53.7 percent toluene and 46.3 percent benzene.
Stage 5 is at 87.9 degrees Celsius. Its liquid is 61.3 percent benzene and 38.7 percent toluene.
Stage 6 is at 84.6 degrees Celsius. Its liquid is 75.8 percent benzene and 24.2 percent toluene.
Stage 7 is at 82.4 degrees Celsius. Its liquid is 86.8 percent benzene and 13.2 percent toluene.
Stage 8, at the top, is at 81.2 degrees Celsius. Its liquid is 93.7 percent benzene and 6.3 percent toluene.
Event 4 comes at 17 minutes 56 seconds. The share of benzene in the drops falls below 95 percent, at 82.2 degrees Celsius.
The drops are 95 percent benzene and 5 percent toluene.
The total collected by this event is 28.9 milliliters.
The pot is at 102.7 degrees Celsius, and holds 71.1 milliliters, which is 84.1 percent toluene and 15.9 percent benzene.
Stage 1, just above the pot, is at 102.1 degrees Celsius. Its liquid is 82.7 percent toluene and 17.3 percent benzene.
Stage 2 is at 101 degrees Celsius. Its liquid is 80 percent toluene and 20 percent benzene.
Stage 3 is at 99 degrees Celsius. Its liquid is 75.1 percent toluene and 24.9 percent benzene.
Stage 4 is at 96 degrees Celsius. Its liquid is 66.6 percent toluene and 33.4 percent benzene.
Stage 5 is at 92 degrees Celsius. Its liquid is 53.9 percent toluene and 46.1 percent benzene.
Stage 6 is at 87.8 degrees Celsius. Its liquid is 61.7 percent benzene and 38.3 percent toluene.
Stage 7 is at 84.4 degrees Celsius. Its liquid is 76.7 percent benzene and 23.3 percent toluene.
Stage 8, at the top, is at 82.2 degrees Celsius. Its liquid is 88 percent benzene and 12 percent toluene.
Event 5 comes at 23 minutes 42 seconds. The main liquid in the drops becomes toluene, at 97.5 degrees Celsius.
The drops are 50 percent toluene and 50 percent benzene.
The total collected by this event is 38.4 milliliters.
The pot is at 106.9 degrees Celsius, and holds 61.6 milliliters, which is 93.1 percent toluene and 6.9 percent benzene.
Stage 1, just above the pot, is at 106.9 degrees Celsius. Its liquid is 93 percent toluene and 7 percent benzene.
Stage 2 is at 106.9 degrees Celsius. Its liquid is 93 percent toluene and 7 percent benzene.
Stage 3 is at 106.8 degrees Celsius. Its liquid is 92.8 percent toluene and 7.2 percent benzene.
Stage 4 is at 106.6 degrees Celsius. Its liquid is 92.3 percent toluene and 7.7 percent benzene.
Stage 5 is at 106 degrees Celsius. Its liquid is 91.2 percent toluene and 8.8 percent benzene.
Stage 6 is at 104.8 degrees Celsius. Its liquid is 88.7 percent toluene and 11.3 percent benzene.
Stage 7 is at 102.2 degrees Celsius. Its liquid is 83 percent toluene and 17 percent benzene.
Stage 8, at the top, is at 97.5 degrees Celsius. Its liquid is 71 percent toluene and 29 percent benzene.
Event 6 comes at 34 minutes 16 seconds. The share of toluene in the drops reaches 95 percent, at 109.4 degrees Celsius.
The drops are 95 percent toluene and 5 percent benzene.
The total collected by this event is 57.1 milliliters.
The pot is at 110.3 degrees Celsius, and holds 42.9 milliliters, which is 99.3 percent toluene and 0.7 percent benzene.
Stage 1, just above the pot, is at 110.3 degrees Celsius. Its liquid is 99.3 percent toluene and 0.7 percent benzene.
Stage 2 is at 110.3 degrees Celsius. Its liquid is 99.3 percent toluene and 0.7 percent benzene.
Stage 3 is at 110.3 degrees Celsius. Its liquid is 99.3 percent toluene and 0.7 percent benzene.
Stage 4 is at 110.2 degrees Celsius. Its liquid is 99.3 percent toluene and 0.7 percent benzene.
Stage 5 is at 110.2 degrees Celsius. Its liquid is 99.3 percent toluene and 0.7 percent benzene.
Stage 6 is at 110.2 degrees Celsius. Its liquid is 99.2 percent toluene and 0.8 percent benzene.
Stage 7 is at 110 degrees Celsius. Its liquid is 98.8 percent toluene and 1.2 percent benzene.
Stage 8, at the top, is at 109.4 degrees Celsius. Its liquid is 97.8 percent toluene and 2.2 percent benzene.
Event 7 comes at 34 minutes 55 seconds. A plateau begins. The thermometer stays between 109.6 and 110.6 degrees Celsius for 20 minutes 1 second.
The drops are 95.9 percent toluene and 4.1 percent benzene.
This lasts until 54 minutes 56 seconds, and yields 36.6 milliliters, which is 99.4 percent toluene and 0.6 percent benzene.
The total collected by this event is 58.4 milliliters.
The pot is at 110.3 degrees Celsius, and holds 41.6 milliliters, which is 99.5 percent toluene and 0.5 percent benzene.
Stage 1, just above the pot, is at 110.3 degrees Celsius. Its liquid is 99.5 percent toluene and 0.5 percent benzene.
Stage 2 is at 110.3 degrees Celsius. Its liquid is 99.5 percent toluene and 0.5 percent benzene.
Stage 3 is at 110.3 degrees Celsius. Its liquid is 99.5 percent toluene and 0.5 percent benzene.
Stage 4 is at 110.3 degrees Celsius. Its liquid is 99.4 percent toluene and 0.6 percent benzene.
Stage 5 is at 110.3 degrees Celsius. Its liquid is 99.4 percent toluene and 0.6 percent benzene.
Stage 6 is at 110.2 degrees Celsius. Its liquid is 99.3 percent toluene and 0.7 percent benzene.
Stage 7 is at 110.1 degrees Celsius. Its liquid is 99 percent toluene and 1 percent benzene.
Stage 8, at the top, is at 109.6 degrees Celsius. Its liquid is 98.2 percent toluene and 1.8 percent benzene.
Event 8 comes at 54 minutes 56 seconds. The heat is turned off at 110.6 degrees Celsius, with 5 milliliters left in the pot.
The total collected by this event is 95 milliliters.
The pot is at 110.6 degrees Celsius, and holds 5 milliliters, which is more than 99.9 percent toluene.
Stage 1, just above the pot, is at 110.6 degrees Celsius. Its liquid is more than 99.9 percent toluene.
Stage 2 is at 110.6 degrees Celsius. Its liquid is more than 99.9 percent toluene.
Stage 3 is at 110.6 degrees Celsius. Its liquid is more than 99.9 percent toluene.
Stage 4 is at 110.6 degrees Celsius. Its liquid is more than 99.9 percent toluene.
Stage 5 is at 110.6 degrees Celsius. Its liquid is more than 99.9 percent toluene.
Stage 6 is at 110.6 degrees Celsius. Its liquid is more than 99.9 percent toluene.
Stage 7 is at 110.6 degrees Celsius. Its liquid is more than 99.9 percent toluene.
Stage 8, at the top, is at 110.6 degrees Celsius. Its liquid is more than 99.9 percent toluene.
Flask 1 is changed at 17 minutes 56 seconds, when event 4 comes. It holds 28.9 milliliters, which is 99.2 percent benzene and 0.8 percent toluene.
Its drops came over between 80.2 and 82.2 degrees Celsius.
It caught 71.8 percent of all the benzene and 0.4 percent of all the toluene.
Flask 2 is changed at 34 minutes 16 seconds, when event 6 comes. It holds 28.2 milliliters, which is 61 percent toluene and 39 percent benzene.
Its drops came over between 82.2 and 109.4 degrees Celsius.
It caught 27.5 percent of all the benzene and 28.7 percent of all the toluene.
Flask 3 stays until the heat is turned off. It holds 37.8 milliliters, which is 99.3 percent toluene and 0.7 percent benzene.
Its drops came over between 109.4 and 110.6 degrees Celsius.
It caught 0.7 percent of all the benzene and 62.6 percent of all the toluene.
The pot is left with 5 milliliters, which is more than 99.9 percent toluene.
