2027-03-15  Night Shift (M-2)
  Permit P-103, revision 1, demolishes it from 2027-03-15: Clear the old cannery
  View from Dock Road: 100% lost (1152 of 1152 points)

2027-05-03  The Heron (M-1)
  Permit P-101, revision 2, hides it from 2027-05-03: Flats on the car park
  View from Market Square: 52% lost (1600 of 3100 points, with 100 more already hidden)
  View from Mill Bridge: 0% lost (0 of 3112 points, with 88 more already hidden)

Murals threatened by 2027-06-30: 2 of 4.
