# Booth Class Override

A toll booth attendant's console. For each vehicle it prints the class that the lane sensed, the
axle count and the fare. The attendant confirms or corrects the class, and the charge is appended to
the shift's audit file.

## Running it

    stet build
    tmp/main --classes sample/classes.csv --sensors sample/sensors.txt --audit tmp/shift.csv

| At the class prompt | Does this |
|-|-|
| Enter | Charges the sensed class. |
| A class code | Corrects the class. Tab completes it, and any start that fits just one code will do. |
| `/total` | Shows the shift total. This also works while the lane is empty. |
| `/quit` | Shows the total and stops, without charging the waiting vehicle. |

A lower class asks for a reason from a menu, and is refused if the vehicle has more axles than that
class allows. Every correction ends with a y/n question. To continue a shift, run the same command
again: vehicles that are in the audit file aren't charged again. A new shift takes a new audit file.

Answers can also be piped in, one to a line, with reasons given by number:

    printf '\nbus\n1\ny\ncartr\ny\n' |
      tmp/main --classes sample/classes.csv --sensors sample/sensors.txt --audit tmp/piped.csv

## The files
- **`--classes`** is a CSV file with the columns `code,name,max_axles,fare`, lowest class first. An
  empty `max_axles` means any number. A fare has up to two decimal places.
- **`--sensors`** has a line such as `1041 CAR 2` for each vehicle: an id that's unique in the
  shift, the sensed class and the axle count. The console stops when this ends, so for a live lane
  use a named pipe that the sensors keep open.
- **`--audit`** is a CSV file with a line for each charged vehicle, and times in UTC:

      time,vehicle,axles,sensed,charged,reason,fare
      2027-01-07T10:08:45.701414Z,1042,3,TRUCK,BUS,height_misread,6.00

The exit code is 0 normally, 1 if a sensor line couldn't be used, 2 if the console couldn't start,
and 3 if the audit file, the sensors or the input failed during the shift.

## What's proved
- A class that's earlier in the table than the sensed one, or cheaper, is never charged without a
  reason that the attendant chose, nor when the measured axles exceed its maximum.
- A correction is charged only if the attendant's last confirmation was a yes to that correction.
- A fare is shown as charged only after its audit entry has been written and synced. That entry has
  the vehicle's id, its axles, the sensed and charged classes, the reason and the charged fare.
- The shift total is the sum of the fares in the audit entries that the console holds, and no entry
  is written for a vehicle that's among them.

## What's only tested
- That the entries that the console holds are those in the file, and read back as they were written.
  This is tested with kills, power cuts, a failing disk, two consoles at once and a shift of 50,000
  vehicles.
- That a class that's allowed does get charged.
- Reading the class table and the sensor lines, completing codes, turning keys into answers, and the
  wording on the screen. Whole shifts are compared with a simple model, and one is run at a real
  terminal.
