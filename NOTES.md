# Notes

## Open questions about the spec
None.

## Rules that must always hold
1. No charge or fix ends in a class that's lower than the sensed one without a reason, or when the
   measured axles exceed that class's maximum. Every waiver has a reason.
2. A correction, a change or a waiver is confirmed before it's written. Every audit line is written
   before it's shown, and keeps the sensed class beside the charged one. Earlier lines are never
   altered.
3. The shift total always equals the sum of the fares in the audit file.
4. No vehicle is charged twice in a shift, even if the console is restarted, and nobody gets back
   more than they paid. A vehicle's lines add up to the fare that its latest class had when its
   latest line was written, or to 0.00 if it's waived.
5. No vehicle is shown as already charged or waived unless the audit file has that very reading.
6. Every reading taken from a pipe is charged, waived, reported or listed as left waiting, unless a
   signal ends the console. In a lane that's set up as README.md says, `/quit` and a restart lose
   none that the sensors wrote.
7. The console never asks about a reading that the sensors didn't write, unless they pause in the
   middle of a line across a restart, which is a limit in README.md.
8. A reading is never taken for an answer, unless a terminal's two names hide that the sensors are
   on it, which is a limit in README.md.
9. `/same` repeats only a correction that was really written, never one that was dropped or that
   another console got in ahead of.
10. The attendant's Enter never charges the sensed class in place of something else that they typed.
    A whole line that was entered before a vehicle was shown, reopened or shown again isn't an
    answer for it.

## Other rules

### Classes and commands
- The sensed class, or a higher one, can be charged even if the vehicle has more axles than it
  allows.
- Class codes and vehicle ids start with a letter or a digit, and have only those, `-` and `_`. A
  class code can be in either case, but ids that differ in case are different vehicles.
- A whole code wins over a longer one that starts with it, so `car` is CAR and not CARTR.
- Typing the sensed class's own code is the same as pressing Enter, except in a fix. There it's a
  change like any other.
- `/fix` is refused for a vehicle that isn't in the audit file, or whose sensed class isn't in the
  lane's table. It shows the help during a fix, or with more than one id. `/waive` and `/same` show
  the help in an empty lane, or with anything after them.
- The last correction stays so even if its vehicle is later waived, or fixed back to its sensed
  class. One that `/same` makes becomes the last, as it was written. So if its class was a higher
  one, the next `/same` has no reason to repeat.
- Vehicles that arrive during a fix wait. After a fix or a refused `/fix`, the vehicle that was
  being asked about is treated as if it had just come, so by then it may be a repeat.

### Keys
- The y/n question has no default. Answering no, or Esc at the reasons menu, goes back to the class
  prompt that it came from, and forgets the reason.
- A half-typed line is kept however soon it follows an Enter, and even through an empty lane. A
  whole command that's typed ahead of an empty lane is run.
- An Enter that's held down is ignored, as an Enter too many is. At the reasons menu either may have
  been meant to choose, so there the whole lines that follow it are dropped too, and only a
  half-typed one is kept.
- Ctrl-C or Ctrl-D at a question, or the end of piped answers, acts as `/quit`. In an empty lane or
  at a plain question, Ctrl-C ends the console without showing the total.

### Readings
- A repeat is judged by the latest audit line with its id, and is shown with the sum of its lines
  and its latest class. Any other reading with that id, even a waived one's, is shown with that
  line's sensed class and axles, and counts as one that couldn't be used. One that's malformed or
  has an unknown class is reported as that, whatever its id.
- The LEFT WAITING list comes at `/quit`, at anything that acts as `/quit` and at exit code 3. It
  has the waiting vehicle first, and then the rest in order, repeats and bad readings included.
  Blank lines, line breaks and byte order marks are left out, and a control character is shown as
  U+FFFD. It changes no exit code. A device, such as a serial line, counts as a pipe.
- If a read of the pipe ends inside a line, the console waits up to 0.1 s for the rest before it
  asks its next question, and again before it stops, so that the next console gets whole lines.
- After a restart, a feed file's waiting vehicle is asked about again.
- If the keyboard or the feed can't be read, the feed is a file that has changed, or it's a pipe
  that ends in the middle of a line, the console stops without charging the waiting vehicle or
  showing the total. But a terminal that hangs up during a question shows the total and ends the
  console with SIGHUP, unless it gets the plain questions.
- If a feed file is rewritten, the console stops at the first line that it finds to differ, or else
  at the end. A last line with no line break is believed only if the file hasn't changed. A file
  that can't be read at the start gives exit code 2.

### The audit file
- If a line can't be written, the console stops. If the file is gone, or has fewer lines for a
  vehicle than the console knew of, it stops at its next vehicle, charge, fix or total, and writes
  nothing. It follows any other edit that isn't damage, such as a changed fare.
- The file is damaged if all of a vehicle's lines add up to less than 0.00. So is one with a line
  that has no class and no waiver's reason, or that has both.
- A last line that a crash could have left unfinished is removed, and quoted on standard error. It
  has zeros in it, or is just the start of a line. But if it gets as far as the fare, in a file that
  another program has rewritten, it stops the console until someone mends the file. So does any
  other line that can't be read.
- Two consoles may share the file. The first to answer for an id charges or waives it, and the
  other's reading is then a repeat or NOT CHARGED.
- If a vehicle gets another line during a fix, it counts as changed at another console, even if the
  change was undone again or the fix would have left it unchanged. So it does if someone edited its
  reading, class or fare in the file.
