Friday: 2 clients, 3 stations, 2 laps

STATIONS
  Station  Exercise        Works      Starts here
  1        Back squat      legs       Ann
  2        Shoulder press  shoulders  Ben
  3        Plank           core       -

NOTES
  Ann, round 2: Lateral raise in place of Shoulder press (avoids overhead)

SET-UP
  Station 1: 20 kg barbell with 10 on each side
  Station 2: 2 x 6 kg dumbbell
  Station 3: mat

CHANGES
  Before round 2: nothing
  Before round 3:
    Put 5 on each side of 20 kg barbell at station 1
  Before the next lap:
    Take 5 off each side of 20 kg barbell at station 1

CARD FOR Ann
  Round  Station  Exercise       Load              Equipment
  1      1        Back squat     40 kg (set 42.5)  20 kg barbell with 10 on each side
  2      2        Lateral raise  6 kg each         2 x 6 kg dumbbell
  3      3        Plank          -                 mat
  Go around 2 times.

CARD FOR Ben
  Round  Station  Exercise        Load       Equipment
  1      2        Shoulder press  6 kg each  2 x 6 kg dumbbell
  2      3        Plank           -          mat
  3      1        Back squat      50 kg      20 kg barbell with 10 + 5 on each side
  Go around 2 times.
