# Notes

## Open questions about the spec
- **What makes a class lower?** The spec doesn't say. Here a class is lower than the sensed one if
  it comes earlier in the lane's class table, or if its fare is smaller. So a table that's out of
  order can't let a cheaper fare through without a reason.
- **How do the sensors reach the console?** Here they write a line for each vehicle, with its id,
  the class that they guessed and the axle count. An id has to be unique within a shift, since it's
  how a restarted console knows who has been charged.
- **Is a refused or abandoned override a "decision"?** Here it isn't. The audit file has one line
  for each vehicle, for the decision that was charged.
- **Does the axle limit apply to anything but a downward override?** Here it doesn't. The sensed
  class, or a higher one, can be charged even if the vehicle has more axles than it allows.

## Rules that must always hold
1. A class lower than the sensed one is never charged without a reason.
2. A downward override is refused when the measured axles exceed the new class's maximum.
3. No correction is charged until the attendant has confirmed it.
4. A vehicle's audit line is written before its fare is shown as charged, and it keeps the sensed
   class beside the charged one.
5. The shift total always equals the sum of the fares in the audit file.
6. No vehicle is charged twice in a shift, even if the console is restarted.
