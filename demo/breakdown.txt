2027-03-15  Night Shift (M-2)
  Permit P-103, revision 1, demolishes it from 2027-03-15: Clear the old cannery
  View from Dock Road: 100% lost (1152 of 1152 points)
    Lost by 2027-03-15: 100% (1152 of 1152)
    Permit P-103 (approved) takes 100% (1152 of 1152), and stopping it saves 100% (1152 of 1152)

2027-05-03  The Heron (M-1)
  Permit P-101, revision 2, hides it from 2027-05-03: Flats on the car park
  Permit P-102, revision 1, hides it from 2027-09-06: Market hall
  View from Market Square: 72% lost (2220 of 3100 points, with 100 more already hidden)
    Lost by 2027-05-03: 52% (1600 of 3100)
    Lost by 2027-09-06: 72% (2220 of 3100)
    Permit P-101 (approved) takes 52% (1600 of 3100), and stopping it saves 28% (880 of 3100)
    Permit P-102 (pending) takes 43% (1340 of 3100), and stopping it saves 20% (620 of 3100)
    Stopping every pending permit saves 20% (620 of 3100)
  View from Mill Bridge: 0% lost (0 of 3112 points, with 88 more already hidden)

2027-07-12  Marigolds (M-3)
  Permit P-104, revision 1, covers it from 2027-07-12: Insulate the ground floor
  View from School Gate: 38% lost (480 of 1280 points)
    Lost by 2027-07-12: 38% (480 of 1280)
    Permit P-104 (pending) takes 38% (480 of 1280), and stopping it saves 38% (480 of 1280)
    Stopping every pending permit saves 38% (480 of 1280)

Murals threatened: 3 of 4.

Pending permits to object to: 2.
2027-07-12  Permit P-104, revision 1: Insulate the ground floor
  covers Marigolds (M-3); no other threat
2027-09-06  Permit P-102, revision 1: Market hall
  hides The Heron (M-1); other threats: 1 approved, 0 pending
