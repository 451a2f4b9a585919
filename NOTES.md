# Notes

## Open questions about the spec
- **What makes a class lower?** The spec doesn't say. Here a class is lower than the sensed one if
  it comes earlier in the lane's class table, or if its fare is smaller. So a table that's out of
  order can't let a cheaper fare through without a reason.
- **How do the sensors reach the console?** Here they write a line for each vehicle, with its id,
  the class that they guessed and the axle count. An id has to be unique within a shift, since it's
  how a restarted console knows who has been charged.
- **Is a refused or abandoned override a "decision"?** Here it isn't. The audit file has one line
  for each vehicle, for the decision that was charged.
- **Does the axle limit apply to anything but a downward override?** Here it doesn't. The sensed
  class, or a higher one, can be charged even if the vehicle has more axles than it allows.
- **What if the audit file is moved, or loses a line, during a shift?** Here a running console
  stops, and asks for it to be put back. But the file is the only record, so a console that's
  started without it can't tell, and takes a missing file for a new shift.
- **Should mending the audit file ever be left to a person?** Here it mostly isn't, so that a lane
  restarts by itself after a crash. But two things look just like a crash: a last fare that was
  edited to `2` or `4.5` and saved with no line break, and a disk that turns the last several lines
  to zeros. They're removed and quoted, and those vehicles can be charged again.
- **Should the console stop if its output can't be written?** Here it goes on charging the answers
  that it's given, as when the output goes to a full disk, and reports that as it exits.

## Rules that must always hold
1. A class lower than the sensed one is never charged without a reason.
2. A downward override is refused when the measured axles exceed the new class's maximum.
3. No correction is charged until the attendant has confirmed it.
4. A vehicle's audit line is written before its fare is shown as charged, and it keeps the sensed
   class beside the charged one.
5. The shift total always equals the sum of the fares in the audit file.
6. No vehicle is charged twice in a shift, even if the console is restarted.
7. No vehicle is shown as already charged unless the audit file has that very reading.
8. Every reading taken from a pipe is charged, reported or listed as left waiting, unless a signal
   ends the console.
9. The console never asks about a reading that the sensors didn't write.

## Other rules
- Class codes and vehicle ids start with a letter or a digit, and have only those, `-` and `_`. A
  class code can be in either case, but ids that differ in case are different vehicles.
- A whole code wins over a longer one that starts with it, so `car` is CAR and not CARTR.
- Typing the sensed class's own code is the same as pressing Enter.
- The y/n question has no default. Answering no, or Esc at the reasons menu, goes back to the class
  prompt and forgets the reason.
- At a terminal, a line that was entered before a vehicle was shown is dropped, so it can't answer
  for that vehicle. A half-typed line is kept. One with `TERM=dumb` gets the plain questions.
- Ctrl-C or Ctrl-D at a question, or the end of piped answers, acts as `/quit`. In an empty lane or
  at a plain question, Ctrl-C ends the console without showing the total.
- A sensor line that's malformed or has an unknown class is shown as NOT CHARGED, gets no audit
  line, and doesn't stop the lane. Blank lines are ignored.
- A reading is a repeat if an audit line has its id, its axle count and, in either case, its class
  as the sensed one. It's shown as already charged, with what it paid. Any other reading with that
  id is shown as NOT CHARGED with the line's class and axles, and counts as one that couldn't be
  used. One that's malformed or has an unknown class is reported as that, whatever its id.
- The LEFT WAITING list comes at `/quit`, at anything that acts as `/quit` and at exit code 3. It
  has the waiting vehicle first, and then the rest in order, repeats and bad readings included.
  Blank lines, line breaks and byte order marks are left out, and a control character is shown as
  U+FFFD. It changes no exit code. A device, such as a serial line, counts as a pipe.
- If a read of the pipe ends inside a line, the console waits up to 0.1 s for the rest before it
  asks its next question, and again before it stops. So the next console starts at a whole line.
- After a restart, a vehicle that was waiting is asked about only if the feed gives it again, as a
  file does and a pipe doesn't.
- If the keyboard or the feed can't be read, the feed is a file that has changed, or it's a pipe
  that ends in the middle of a line, the console stops without charging the waiting vehicle or
  showing the total. But a terminal that hangs up during a question shows the total and ends the
  console with SIGHUP, unless it gets the plain questions.
- Only the lines that a feed file had at the start are asked about. If it's rewritten, the console
  stops at the first line that it finds to differ, or else at the end. One that can't be read at the
  start gives exit code 2. Its last line is believed without a line break, if it hasn't changed.
- If an audit line can't be written, the console stops without showing the fare as charged.
- If the audit file is gone, or has lost the line of a vehicle that the console knew was charged,
  the console stops at its next vehicle, charge or total, and writes nothing. It follows any other
  edit, such as a changed fare.
- A last audit line that a crash could have left unfinished is removed, and quoted on standard
  error. It has zeros in it, or is just the start of a line. But if it gets as far as the fare, in a
  file that another program has rewritten, it stops the console until someone mends the file. So
  does any other line that can't be read.
- Two consoles may share an audit file. The first to answer for an id charges it, and the other's
  reading is then a repeat or NOT CHARGED, as above.
