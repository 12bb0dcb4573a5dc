2027-03-15  Night Shift (M-2)
  Permit P-103, revision 1, demolishes it from 2027-03-15: Clear the old cannery
  View from Dock Road: 100% lost (1152 of 1152 points)

2027-05-03  The Heron (M-1)
  Permit P-101, revision 2, hides it from 2027-05-03: Flats on the car park
  Permit P-102, revision 1, hides it from 2027-09-06: Market hall
  View from Market Square: 72% lost (2220 of 3100 points, with 100 more already hidden)
  View from Mill Bridge: 0% lost (0 of 3112 points, with 88 more already hidden)

2027-07-12  Marigolds (M-3)
  Permit P-104, revision 1, covers it from 2027-07-12: Insulate the ground floor
  View from School Gate: 38% lost (480 of 1280 points)

Murals threatened: 3 of 4.
