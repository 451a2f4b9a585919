# Booth Class Override

This is a console for the attendant at a toll booth. The lane's sensors guess each vehicle's class
and count its axles. The console shows that guess with its fare, and the attendant confirms or
corrects it. Each decision is added to the shift's audit file. A wrong charge can be put right
later, and a fare can be waived.

A *reading* is the line that the sensors write for one vehicle, such as `1041 CAR 2`. It has the
vehicle's id, its sensed class and its axle count. The *feed* is the file or the pipe that the
readings come through.

## A short shift
The sample feed has three vehicles. Build the console, and run it with their answers piped in:

    stet build
    printf '\nbus\n1\ny\ncartr\ny\n' |
      tmp/main --classes sample/classes.csv --sensors sample/sensors.txt --audit tmp/shift.csv

An Enter confirms the first vehicle. `bus`, reason `1` and `y` lower the second, and `cartr` and `y`
raise the third. Piped answers aren't echoed, so the screen shows this:

    Press Enter to confirm, or type a class code. Commands: /total, /fix, /waive, /same, /quit
    Vehicle 1041: sensed CAR (Car), 2 axles, fare 3.00
    Class [CAR]:
    Charged 3.00: vehicle 1041 as CAR
    Vehicle 1042: sensed TRUCK (Rigid truck), 3 axles, fare 9.00
    Class [TRUCK]:
      1. Height misread (roof load, aerial)
      2. Axles miscounted
      3. Two vehicles sensed as one
      4. Permit or exemption shown
      5. Supervisor's instruction
    Reason [1-5, or Enter to go back]:
    Charge 6.00 as BUS (Bus or coach) instead of 9.00 as TRUCK? [y/n]
    Charged 6.00: vehicle 1042 as BUS, sensed TRUCK
    Vehicle 1043: sensed CAR (Car), 3 axles, fare 3.00
    Class [CAR]:
    Charge 4.50 as CARTR (Car with trailer) instead of 3.00 as CAR? [y/n]
    Charged 4.50: vehicle 1043 as CARTR, sensed CAR
    Shift total: 13.50 from 3 vehicles

The audit file, tmp/shift.csv, then has these lines, with your own times:

    time,vehicle,axles,sensed,charged,reason,fare
    2027-01-07T10:08:45.701414Z,1041,2,CAR,CAR,,3.00
    2027-01-07T10:08:45.703127Z,1042,3,TRUCK,BUS,height_misread,6.00
    2027-01-07T10:08:45.704862Z,1043,3,CAR,CARTR,,4.50

To answer for yourself, leave out the `printf` line and name a new audit file.

## The files
- **`--classes`** names the lane's class table. It's a CSV file with the columns
  `code,name,max_axles,fare`, and has the lowest class first. An empty `max_axles` means any number.
  A fare has up to two decimal places.
- **`--sensors`** names the feed, in which each vehicle's id has to be unique in the shift. The
  console stops when the feed ends, so a real booth needs [a live lane](#a-live-lane). Of a file,
  only the lines that it had at the start are used. If it turns out to have changed, the console
  stops and says so, and a restart reads it again. The feed can't be the pipe, the file or the
  terminal that the answers come from, under any name, or the console doesn't start. With
  `/dev/null` it just shows the total, whatever the input is.
- **`--audit`** names the audit file. It's a CSV file with times in UTC, and a line for each charge,
  change and waiver, but none for one that was refused or abandoned. A line's fare is the money that
  moved, so a vehicle has paid the sum of its lines. A waiver has no class, so waiving vehicle 1042
  after the shift above would add this:

      2027-01-07T10:09:12.338920Z,1042,3,TRUCK,,unpaid,-6.00

## Answering
| At the class prompt | Does this |
|-|-|
| Enter | Charges the sensed class. |
| A class code | Corrects the class. Tab completes it, and any start that fits just one code will do. |
| `/total` | Shows the shift total. This also works while the lane is empty. |
| `/fix 7` | Reopens vehicle 7, or with no id the one on the audit file's last line. This also works while the lane is empty. |
| `/waive` | Lets the vehicle off its whole fare, after a reason and a y/n question. |
| `/same` | Gives the vehicle the class and the reason of your last correction, after a y/n question. |
| `/quit` | Shows the total and stops, without charging the waiting vehicle. |

A *correction* gives a vehicle a class other than the sensed one, and always ends with a y/n
question. A waiver isn't a correction. A class is *lower* than the sensed one if it's earlier in the
table, or cheaper. A lower class asks for a reason from a menu, and is refused if the vehicle has
more axles than that class allows. The total counts each vehicle once, and those that stand waived
apart.

### Fixing a vehicle
A fix asks for a new class, or takes `/waive` or `/same`. Enter leaves the vehicle as it is. So does
`/waive` if it's already waived, or the class that it has, even if that fare has changed in the
table. The new class is judged against the sensed class and the measured axles, as a first charge
is, and every change is confirmed. Then the console says what to give back or collect, and shows any
waiting vehicle again.

    Fixing vehicle 7: sensed TRUCK, 2 axles, paid 9.00 as TRUCK
    ...
    Changed vehicle 7 to 3.00 as CAR. Give back 6.00

If another console has changed the vehicle in the meantime, the fix says so and writes nothing.

### Repeating a correction
Your last correction is the latest charge or fix that this console has written, since it started,
with a class other than the sensed one. `/same` says what it was, and then does what typing its code
does, without asking for the reason again.

    Same as vehicle 7: CAR, Height misread (roof load, aerial)
    Charge 3.00 as CAR (Car) instead of 9.00 as TRUCK? [y/n]

So a lower class is still refused if this vehicle has too many axles, and it shows the menu if the
last correction had no reason. A higher class is recorded with no reason.

### Typing ahead
At a terminal you can type ahead. Whole lines that were entered before a vehicle was shown are
dropped, but a half-typed line is kept, and its own Enter acts on all of it. An Enter too many,
which comes before its question is on the screen, is ignored, and what you type after it is kept.

### Piped answers
Piped answers, and a terminal with `TERM=dumb`, get the *plain questions* that the short shift
shows. Those take one answer to a line, with reasons given by number. Piped answers go to the
vehicles that have no audit line yet, so after a restart give only the rest. A last answer needs no
line break, unless it's blank. Then it's just the end of the input.

## Readings that aren't asked about
A reading that's malformed or has an unknown class is shown as NOT CHARGED, and gets no audit line.
One with the id, the sensed class and the axles of a vehicle in the audit file is a *repeat*, and is
shown as already charged, or as already waived. Any other reading with that id is shown as NOT
CHARGED. The lane carries on after all of those, and ignores blank lines.

## Stopping and restarting
To continue a shift, run the same command again. Vehicles that are in the audit file aren't charged
again, so a new shift takes a new audit file. If the file is moved during a shift, the console
stops. Put it back before you restart.

When the console stops, it lists the lines that it has taken from a pipe and not finished with,
since a restarted console won't get them. In a live lane, later lines stay in the pipe for it.

    LEFT WAITING: 2 HEAVY 6
    LEFT WAITING: 3 BU (cut short)

The exit code is 0 normally, 1 if a reading couldn't be used, 2 if the console couldn't start, 3 if
the audit file, the sensors or the input failed during the shift, and 101 if the output couldn't be
written.

## A live lane
Before the sensors start, make a named pipe for them, and start a process that holds it open for
reading. That takes nothing from the pipe, but keeps the queue there while no console is running.

    mkfifo tmp/lane
    nohup sleep infinity > /dev/null 2>&1 < tmp/lane &

Have the sensors open the pipe for writing, keep it open, and write each line at once. Then start
the console, and restart it in the same way:

    tmp/main --classes sample/classes.csv --sensors tmp/lane --audit tmp/live.csv

Leave the `sleep` running until the lane closes, and then end it with `kill`. If the pipe fills up
while there's no console, the sensors wait.

## Limits
### The audit file
- A console that's started without its audit file takes it for a new shift, and charges a feed
  file's vehicles again.
- Damage to the audit file's end that looks like a crash is removed and quoted, so those vehicles
  can be charged or fixed again. That includes a last fare that was edited to `2` and saved with no
  line break.
- A console from before `/fix` and `/waive` refuses a file that has a waiver or money given back.

### The feed
- A new vehicle with the same id, class and axles as one in the audit file is taken for a repeat.
- The console stops when the feed ends. So to fix a feed file's last vehicle, restart it with
  another vehicle in the file, or at a terminal with the sensors on a pipe.
- A feed file's last line is believed without a line break, even if it was cut off in an axle count.
- Sensors on the console's own terminal aren't refused if standard input was opened as `/dev/tty`
  and they're given by the terminal's other name, such as `/dev/pts/3`.

### Restarting with a pipe
- A console that's ended by a signal can't give the LEFT WAITING list, so the readings that it had
  taken from a pipe are lost. Ctrl-C is a signal in an empty lane, or at a plain question.
- Without the process that holds a live lane's pipe open, a restart can lose the queue. Sensors that
  write while no console is running get SIGPIPE or an error, and that reading is lost. Once they die
  or close the pipe, so are all the lines that were in it. None of those is charged or listed.
- If the sensors finish a line that was listed as cut short, the next console takes the rest of it
  for a whole line. So if they pause between `10` and `42 CAR 2` while the console is restarted, it
  asks about vehicle 42. Sensors that write each line at once never cause this.

### Typing ahead
- With a queue, a second Enter more than about 0.15 s after the first charges the next vehicle. So
  does one that was meant to follow a whole line that was typed ahead, and dropped.
- If `/waive` and two Enters arrive together, the second is ignored. A `y` that was meant to confirm
  then searches the menu, and can choose another reason. The y/n question doesn't name the reason.
- With `TERM=dumb`, an Enter too many isn't ignored unless a vehicle is shown after it. So one
  that's pressed while `/total` is slow charges the waiting vehicle.
- Keys that arrive with the Enter that empties the lane aren't shown until the next question, and a
  later Backspace can't erase them before then. They're still the start of your next line.

### What the screen may not show
- Charging goes on when the output can't be written.
- A change can be written and never shown, if a signal comes or the audit file is moved during the
  write. A restart shows only what the vehicle has now paid, and not that a refund is still owed.

## What's proved
`stet prove` proves these for every input, as far as the next section says.

### Answers
- Nothing is charged, changed or waived until the attendant has been shown the vehicle and has
  answered. Enter charges only the sensed class, and in a fix changes nothing. A typed code gives
  only the class in the lane's table that has that code, or else the one class whose code starts
  that way. Only `/waive`, or a start of it, waives a fare.
- A correction, a change or a waiver is written only after a yes to that very one. Neither the yes
  nor the reason can be left over from an earlier attempt, except for the reason that `/same`
  repeats.
- In piped answers and at the plain questions, a blank line is an Enter only if it has its line
  break, and only a line that says `y` or `yes` is a yes. At a terminal's own questions, an answer
  is only ever one that the prompt library gave. What it does at the input's end is only tested.
- `/same`, or a start of it, shows the last correction and gives only its class. If that correction
  had a reason, `/same` never records a different one.
- The last correction is the latest charge or fix, to a class other than the sensed one, whose line
  this console has written and synced since it started.

### Classes and money
- A class that's earlier in the table than the sensed one, or cheaper, is never charged without a
  reason that the attendant chose or repeated with `/same`, nor when the measured axles exceed its
  maximum. The order, the fares and the maximums are those of the table's rows, and the axles are
  those in the sensor line. A fix is held to the same, by the sensed class and the axles on the
  vehicle's latest audit line.
- Every waiver has one of the waiver's reasons, which the attendant chose.
- Once a line has been written, its vehicle's lines add up to the fare of its new class, or to 0.00
  if it's waived. No change gives back more than the vehicle had paid.
- A change is written only if the vehicle still has the number of lines, the sum, the reading and
  the class that it had when it was reopened.

### Readings
- A vehicle is shown as already charged or waived only if the latest audit entry with its id has its
  sensed class and its axles. It's refused for its id only if that entry has a different reading.
- Unless a line that the feed gives is blank or is shown as NOT CHARGED, the console doesn't move on
  from it until that very reading has been written to the audit file or found there.
- If the console stops before the feed ends, and isn't killed by a signal, it lists the lines that
  it holds as left waiting. That it holds the right ones is only tested.

### The audit file
- A charge, a change or a waiver is shown only after its audit entry has been written and synced.
  That entry has the vehicle's id, its axles, the sensed and charged classes, the reason and the
  money that's due.
- Each shift total is the sum of the fares in the rows that were just read from the audit file,
  without any unfinished last line. It counts each vehicle once, as waived if its latest row is a
  waiver.
- When the console mends what a crash left in the file, it removes no row before the last, nor one
  that has its line break unless there are zeros in the file.
- Except by a fix, a running console never writes another line for a vehicle that it has written or
  read in the audit file, whatever happens to that file. It reads the file when it starts.

## Where the proofs stop
- They stop at the CSV library. They're about the rows that it reads, and the entry that it's given
  to write.
- They start at the prompt library's answers, or the bytes that a plain question reads, and end at
  the notice that's handed over to be printed. They don't cover that keys which were typed ahead get
  to the question, the wording on the screen, or that it gets there. So it's only tested that the
  menu and the y/n question show the reason, class and fare that get written.
- Most are about the console's copy of the audit file. A total is proved to come from the file
  itself. But what a vehicle has paid, and whether it has already been recorded or changed, come
  from the copy. That the copy keeps up with another console, or with an edit, is only tested.
- They take the disk's sync at its word, and say nothing of a crash. Between totals, the console
  trusts the file's identity, size and times to show whether it has changed.
- They don't reach across a restart. The audit file is the only record, so a console that's started
  on a file that has lost lines, or with none, will charge those vehicles again, or not know of
  their changes.

## What's checked as it runs
- Before each vehicle, charge, fix and total, the console checks that the audit file is still there.
  If the file has changed, each vehicle must still have as many lines as the console knew of, and
  they mustn't add up to less than nothing. Otherwise the console stops.
- Each line that's read from a feed file must be the one that the file had there at the start.
  Otherwise the console stops.
- The console checks that codes and ids are well formed, that no class's fare is negative, and that
  the total doesn't overflow.

## What's only tested
`stet test --scripts` tries these on examples and generated inputs. None of them is proved.

- An audit line reads back as it was written, and the file stays right through kills, power cuts, a
  failing disk, two consoles at once and a shift of 50,000 vehicles. A file that's moved or loses
  lines under two consoles is compared with a simple model.
- A valid table, reading, audit file or answer is accepted, and a class that's allowed does get
  charged.
- `/fix` reopens the id that was typed, choosing what a vehicle already has leaves it unchanged, and
  vehicles wait during a fix.
- `/same` does repeat a correction when there is one, skips the menu if that had a reason, and shows
  the help in an empty lane.
- The amounts on the screen, to take and to give back, add up to the total.
- Mending removes a last line only if a crash could have left it.
- At a terminal, lines that were entered before a vehicle was shown don't answer for it, and a
  half-typed line is kept whole, even after an Enter too many.
- Every line that's taken from a pipe is charged, waived, reported or listed, in order, and the pipe
  is left at the start of a line, even after a kill.
- In a live lane that's set up by the commands above, `/quit` and a restart lose no reading.
- A feed file that's rewritten gives no reading that it didn't have at the start.
- A keyboard or a feed that fails during a shift stops the console, and charges nothing more. So
  does a feed file that has changed by its end, or a pipe that ends in the middle of a line.
- The console doesn't start with the sensors on standard input.
- Tests also cover the command line and its exit codes, splitting the feed into lines, Tab
  completion, turning keys into answers, and the wording on the screen. Whole shifts are compared
  with a simple model, some are run at a real terminal, and the short shift is run as it's shown.
