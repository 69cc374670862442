Whare moe
7 m long and 5 m wide, in 183 patches. The supply is 4,000 W.
Heat is in W/m², and the target where guests sleep is 40.00.

     ┌────────────────────────────────────────────────────────┐
     │        ========================================        │
     │        ========================================        │
     │        ========================================        │
     │        ========================================        │
     │        ========1======================2========        │
     │        ========================================        │
     │        ========================================        │
     │        ========================================        │
     │                                                        │
     │                            5                           │
door │                                                        │
     │                                                        │
     │        ========================================        │
     │        ========================================        │
     │        ========================================        │
     │        =========3======================4=======        │
     │        ========================================        │
     │        ========================================        │
     │        ========================================        │
     │        ========================================        │
     └────────────────────────────────────────────────────────┘
     = is where guests sleep, and the numbers are mounting places.

          Watts  Warmth  Coldest   Mean  A night   A year  Switched
Layout 1  3,500  100.0%    40.30  57.31    $9.56  $573.56   $381.02  recommended
Warmth is how much of the target the sleeping areas get. At 100%, all of them reach it.
Switched is a year's cost with only the heaters that each kind of night needs.

Layout 1: switched for Mild hui

     ┌────────────────────────────────────────────────────────┐
     │▒▒▒▒▒▒▒▒████████████████████████████████▓▓▓▓▓▓▓▓▒▒▒▒▒▒▒▒│
     │▒▒▒▒▒▒▒▒████████████████████████████████▓▓▓▓▓▓▓▓▒▒▒▒▒▒▒▒│
     │▒▒▒▒▒▒▒▒████████████████████████████████▓▓▓▓▓▓▓▓▒▒▒▒▒▒▒▒│
     │▒▒▒▒▒▒▒▒████████████████████████████████▓▓▓▓▓▓▓▓▒▒▒▒▒▒▒▒│
     │▓▓▓▓▓▓▓▓████████1██████████████████████2████████▓▓▓▓▓▓▓▓│
     │▓▓▓▓▓▓▓▓████████████████████████████████████████▓▓▓▓▓▓▓▓│
     │▓▓▓▓▓▓▓▓████████████████████████████████████████▓▓▓▓▓▓▓▓│
     │▓▓▓▓▓▓▓▓████████████████████████████████████████▓▓▓▓▓▓▓▓│
     │▓▓▓▓▓▓▓▓████████████████████████████████████████▓▓▓▓▓▓▓▓│
     │▓▓▓▓▓▓▓▓████████████████████████████████████████▓▓▓▓▓▓▓▓│
door │▓▓▓▓▓▓▓▓████████████████████████████████████████▓▓▓▓▓▓▓▓│
     │▓▓▓▓▓▓▓▓████████████████████████████████████████▓▓▓▓▓▓▓▓│
     │▓▓▓▓▓▓▓▓████████████████████████████████████████▓▓▓▓▓▓▓▓│
     │▓▓▓▓▓▓▓▓████████████████████████████████████████▓▓▓▓▓▓▓▓│
     │▓▓▓▓▓▓▓▓████████████████████████████████████████▓▓▓▓▓▓▓▓│
     │▓▓▓▓▓▓▓▓█████████3██████████████████████4███████▓▓▓▓▓▓▓▓│
     │▒▒▒▒▒▒▒▒▓▓▓▓▓▓▓▓████████████████████████████████▒▒▒▒▒▒▒▒│
     │▒▒▒▒▒▒▒▒▓▓▓▓▓▓▓▓████████████████████████████████▒▒▒▒▒▒▒▒│
     │▒▒▒▒▒▒▒▒▓▓▓▓▓▓▓▓████████████████████████████████▒▒▒▒▒▒▒▒│
     │▒▒▒▒▒▒▒▒▓▓▓▓▓▓▓▓████████████████████████████████▒▒▒▒▒▒▒▒│
     └────────────────────────────────────────────────────────┘
     Share of the target:  · 25%+  ░ 50%+  ▒ 75%+  ▓ 100%+  █ 150%+

        Mounting place  Heater  Watts
     1  left front      lamp      600
     2  left back       lamp      600
     3  right front     lamp      600
     4  right back      lamp      600

     Protected surface   Mean   Peak  Limit  Of limit
     Tukutuku           37.37  43.70  60.00       73%

     Kind of night  Nights  Watts  Warmth  Coldest  A night   A year  Switch on
     Tangihanga          7  3,500  100.0%    40.30    $9.56   $66.92  1 2 3 4 5
     Wānanga            31  2,300   98.7%    37.13    $6.28  $194.74  1 2 5
     Mild hui            9  2,400  100.0%    31.66    $6.56   $59.00  1 2 3 4
     Whānau             13  1,700   96.2%    34.01    $4.64   $60.36  2 5
