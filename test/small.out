Whare iti
6 m long and 4 m wide, in 132 patches. The supply is 2,400 W.
Heat is in W/m², and the target where guests sleep is 30.00.

     ┌────────────────────────────────────────────────────────┐
     │         ======================================         │
     │         ======================================         │
     │         ======================================         │
     │         ======================================         │
     │         ======================================         │
     │         ======================================         │
     │         ======================================         │
     │         =========1==================2=========         │
     │         ======================================         │
door │         ======================================         │
     │                                                        │
     │                                                        │
     │                                                        │
     │                                                        │
     │                            3                           │
     │                                                        │
     │                                                        │
     │                                                        │
     │                                                        │
     └────────────────────────────────────────────────────────┘
     = is where guests sleep, and the numbers are mounting places.

          Watts  Warmth  Coldest   Mean  A night   A year
Layout 1  2,100  100.0%    31.05  44.87    $6.05  $362.88  recommended
Layout 2  1,200   96.1%    25.43  31.22    $3.46  $207.36  safe, and cheaper
Warmth is how much of the target the sleeping areas get. At 100%, all of them reach it.

Layout 1: recommended

     ┌────────────────────────────────────────────────────────┐
     │▒▒▒▒▒▒▒▒▒▓▓▓▓▓▓▓▓▓▓█████████▓▓▓▓▓▓▓▓▓▓▓▓▓▓▓▓▓▓▓░░░░░░░░░│
     │▒▒▒▒▒▒▒▒▒▓▓▓▓▓▓▓▓▓▓█████████▓▓▓▓▓▓▓▓▓▓▓▓▓▓▓▓▓▓▓░░░░░░░░░│
     │▒▒▒▒▒▒▒▒▒▓▓▓▓▓▓▓▓▓▓█████████▓▓▓▓▓▓▓▓▓▓▓▓▓▓▓▓▓▓▓░░░░░░░░░│
     │▒▒▒▒▒▒▒▒▒▓▓▓▓▓▓▓▓▓▓█████████▓▓▓▓▓▓▓▓▓▓▓▓▓▓▓▓▓▓▓░░░░░░░░░│
     │▒▒▒▒▒▒▒▒▒▓▓▓▓▓▓▓▓▓▓█████████▓▓▓▓▓▓▓▓▓▓▓▓▓▓▓▓▓▓▓░░░░░░░░░│
     │▓▓▓▓▓▓▓▓▓████████████████████████████▓▓▓▓▓▓▓▓▓▓░░░░░░░░░│
     │▓▓▓▓▓▓▓▓▓████████████████████████████▓▓▓▓▓▓▓▓▓▓░░░░░░░░░│
     │▓▓▓▓▓▓▓▓▓█████████1██████████████████2▓▓▓▓▓▓▓▓▓░░░░░░░░░│
     │▓▓▓▓▓▓▓▓▓████████████████████████████▓▓▓▓▓▓▓▓▓▓░░░░░░░░░│
door │▒▒▒▒▒▒▒▒▒▓▓▓▓▓▓▓▓▓▓█████████▓▓▓▓▓▓▓▓▓▓▓▓▓▓▓▓▓▓▓░░░░░░░░░│
     │▒▒▒▒▒▒▒▒▒▓▓▓▓▓▓▓▓▓▓█████████▓▓▓▓▓▓▓▓▓▓▓▓▓▓▓▓▓▓▓░░░░░░░░░│
     │▒▒▒▒▒▒▒▒▒▓▓▓▓▓▓▓▓▓▓█████████▓▓▓▓▓▓▓▓▓▓▓▓▓▓▓▓▓▓▓░░░░░░░░░│
     │▒▒▒▒▒▒▒▒▒▓▓▓▓▓▓▓▓▓▓█████████▓▓▓▓▓▓▓▓▓▓▓▓▓▓▓▓▓▓▓░░░░░░░░░│
     │▒▒▒▒▒▒▒▒▒▓▓▓▓▓▓▓▓▓▓█████████▓▓▓▓▓▓▓▓▓▓▓▓▓▓▓▓▓▓▓░░░░░░░░░│
     │░░░░░░░░░▒▒▒▒▒▒▒▒▒▒▒▒▒▒▒▒▒▒▒▒▒▒▒▒▒▒▒▒░░░░░░░░░░·········│
     │░░░░░░░░░▒▒▒▒▒▒▒▒▒▒▒▒▒▒▒▒▒▒▒▒▒▒▒▒▒▒▒▒░░░░░░░░░░·········│
     │░░░░░░░░░▒▒▒▒▒▒▒▒▒▒▒▒▒▒▒▒▒▒▒▒▒▒▒▒▒▒▒▒░░░░░░░░░░·········│
     │░░░░░░░░░▒▒▒▒▒▒▒▒▒▒▒▒▒▒▒▒▒▒▒▒▒▒▒▒▒▒▒▒░░░░░░░░░░·········│
     │░░░░░░░░░▒▒▒▒▒▒▒▒▒▒▒▒▒▒▒▒▒▒▒▒▒▒▒▒▒▒▒▒░░░░░░░░░░·········│
     └────────────────────────────────────────────────────────┘
     Share of the target:  · 25%+  ░ 50%+  ▒ 75%+  ▓ 100%+  █ 150%+

        Mounting place  Heater  Watts
     1  front           strip   1,500
     2  back            lamp      600

     Protected surface   Mean   Peak  Limit  Of limit
     Tukutuku           34.20  36.43  40.00       92%
     Pou                11.13  25.01  30.00       84%

Layout 2: safe, and cheaper

     ┌────────────────────────────────────────────────────────┐
     │░░░░░░░░░▒▒▒▒▒▒▒▒▒▒▓▓▓▓▓▓▓▓▓▓▓▓▓▓▓▓▓▓▒▒▒▒▒▒▒▒▒▒░░░░░░░░░│
     │░░░░░░░░░▒▒▒▒▒▒▒▒▒▒▓▓▓▓▓▓▓▓▓▓▓▓▓▓▓▓▓▓▒▒▒▒▒▒▒▒▒▒░░░░░░░░░│
     │░░░░░░░░░▒▒▒▒▒▒▒▒▒▒▓▓▓▓▓▓▓▓▓▓▓▓▓▓▓▓▓▓▒▒▒▒▒▒▒▒▒▒░░░░░░░░░│
     │░░░░░░░░░▒▒▒▒▒▒▒▒▒▒▓▓▓▓▓▓▓▓▓▓▓▓▓▓▓▓▓▓▒▒▒▒▒▒▒▒▒▒░░░░░░░░░│
     │░░░░░░░░░▒▒▒▒▒▒▒▒▒▒▓▓▓▓▓▓▓▓▓▓▓▓▓▓▓▓▓▓▒▒▒▒▒▒▒▒▒▒░░░░░░░░░│
     │░░░░░░░░░▓▓▓▓▓▓▓▓▓▓▓▓▓▓▓▓▓▓▓▓▓▓▓▓▓▓▓▓▓▓▓▓▓▓▓▓▓▓░░░░░░░░░│
     │░░░░░░░░░▓▓▓▓▓▓▓▓▓▓▓▓▓▓▓▓▓▓▓▓▓▓▓▓▓▓▓▓▓▓▓▓▓▓▓▓▓▓░░░░░░░░░│
     │░░░░░░░░░▓▓▓▓▓▓▓▓▓1▓▓▓▓▓▓▓▓▓▓▓▓▓▓▓▓▓▓2▓▓▓▓▓▓▓▓▓░░░░░░░░░│
     │░░░░░░░░░▓▓▓▓▓▓▓▓▓▓▓▓▓▓▓▓▓▓▓▓▓▓▓▓▓▓▓▓▓▓▓▓▓▓▓▓▓▓░░░░░░░░░│
door │░░░░░░░░░▒▒▒▒▒▒▒▒▒▒▒▒▒▒▒▒▒▒▒▒▒▒▒▒▒▒▒▒▒▒▒▒▒▒▒▒▒▒░░░░░░░░░│
     │░░░░░░░░░▒▒▒▒▒▒▒▒▒▒▒▒▒▒▒▒▒▒▒▒▒▒▒▒▒▒▒▒▒▒▒▒▒▒▒▒▒▒░░░░░░░░░│
     │░░░░░░░░░▒▒▒▒▒▒▒▒▒▒▒▒▒▒▒▒▒▒▒▒▒▒▒▒▒▒▒▒▒▒▒▒▒▒▒▒▒▒░░░░░░░░░│
     │░░░░░░░░░▒▒▒▒▒▒▒▒▒▒▒▒▒▒▒▒▒▒▒▒▒▒▒▒▒▒▒▒▒▒▒▒▒▒▒▒▒▒░░░░░░░░░│
     │░░░░░░░░░▒▒▒▒▒▒▒▒▒▒▒▒▒▒▒▒▒▒▒▒▒▒▒▒▒▒▒▒▒▒▒▒▒▒▒▒▒▒░░░░░░░░░│
     │·········░░░░░░░░░░░░░░░░░░░░░░░░░░░░░░░░░░░░░░·········│
     │·········░░░░░░░░░░░░░░░░░░░░░░░░░░░░░░░░░░░░░░·········│
     │·········░░░░░░░░░░░░░░░░░░░░░░░░░░░░░░░░░░░░░░·········│
     │·········░░░░░░░░░░░░░░░░░░░░░░░░░░░░░░░░░░░░░░·········│
     │·········░░░░░░░░░░░░░░░░░░░░░░░░░░░░░░░░░░░░░░·········│
     └────────────────────────────────────────────────────────┘
     Share of the target:  · 25%+  ░ 50%+  ▒ 75%+  ▓ 100%+  █ 150%+

        Mounting place  Heater  Watts
     1  front           lamp      600
     2  back            lamp      600

     Protected surface   Mean   Peak  Limit  Of limit
     Tukutuku           29.33  30.39  40.00       76%
     Pou                 9.05  21.65  30.00       73%
