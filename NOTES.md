# Notes

## Open questions about the spec
None.

## Rules that must always hold
1. A class lower than the sensed one is never charged without a reason.
2. A downward override is refused when the measured axles exceed the new class's maximum.
3. No correction is charged until the attendant has confirmed it.
4. A vehicle's audit line is written before its fare is shown as charged, and it keeps the sensed
   class beside the charged one.
5. The shift total always equals the sum of the fares in the audit file.
6. No vehicle is charged twice in a shift, even if the console is restarted.
7. No vehicle is shown as already charged or waived unless the audit file has that very reading.
8. Every reading taken from a pipe is charged, waived, reported or listed as left waiting, unless a
   signal ends the console.
9. The console never asks about a reading that the sensors didn't write, unless they pause in the
   middle of a line across a restart, which is a limit in README.md.
10. A vehicle's lines add up to the fare that its latest class had when its latest line was written,
    or to 0.00 if it's waived. Nobody pays twice or gets back more than they paid.
11. No fix ends in a class that a first charge would refuse, or lacks the reason that one would
    need. Every waiver has a reason.
12. A change or waiver is confirmed, then written, then shown. Earlier lines are never altered.
13. `/same` repeats only a correction that was really written, never one that was dropped.
14. In a lane that's set up as README.md says, `/quit` and a restart lose no reading: each is
    charged, waived, reported or listed.
15. A reading is never taken for an answer, unless a terminal's two names hide that the sensors are
    on it, which is a limit in README.md.
16. The attendant's Enter never charges the sensed class in place of something else that they typed.
    A whole line that was entered before the vehicle was shown isn't an answer for it.

## Other rules
- A class is lower than the sensed one if it comes earlier in the lane's class table, or if its fare
  is smaller.
- The axle limit applies only to a downward override. The sensed class, or a higher one, can be
  charged even if the vehicle has more axles than it allows.
- The sensors write a line for each vehicle, and its id has to be unique within the shift.
- The audit file has a line for each charge, change and waiver, and none for one that was refused or
  abandoned.
- Class codes and vehicle ids start with a letter or a digit, and have only those, `-` and `_`. A
  class code can be in either case, but ids that differ in case are different vehicles.
- A whole code wins over a longer one that starts with it, so `car` is CAR and not CARTR.
- Typing the sensed class's own code is the same as pressing Enter, except in a fix. There it's a
  change like any other, and is confirmed.
- In a fix, Enter, the class that the vehicle has, or `/waive` if it's waived, leaves it unchanged.
  That holds even if the class's fare has changed in the table.
- `/fix` is refused for a vehicle that isn't in the audit file, or whose sensed class isn't in the
  lane's table. It shows the help during a fix, or with more than one id. `/waive` and `/same` show
  the help in an empty lane, or with anything after them.
- The last correction is the latest charge or fix that this console has written since it started,
  with a class other than that vehicle's sensed one. It stays so even if that vehicle is later
  waived, or fixed back to its sensed class. One that another console got in ahead of wasn't
  written, so it doesn't count.
- After its `Same as` line, `/same` does what typing the class's code does, except that a lower
  class takes the last correction's reason. So rules 1 and 2 still hold: it's refused if the vehicle
  has too many axles, and the menu is shown if the class is lower and that correction had no reason.
- A correction that `/same` makes becomes the last one, as it was written. So if its class was a
  higher one, the next `/same` has no reason to repeat.
- Vehicles that arrive during a fix wait. After a fix or a refused `/fix`, the vehicle that was
  being asked about is treated as if it had just come, so by then it may be a repeat.
- The y/n question has no default. Answering no, or Esc at the reasons menu, goes back to the class
  prompt that it came from, and forgets the reason.
- At a terminal, a line that was entered before a vehicle was shown is dropped, so it can't answer
  for that vehicle. That goes for one that's reopened or shown again, too. A half-typed line is
  kept, however soon it follows an Enter, and even through an empty lane. A whole command that's
  typed ahead of an empty lane is run. A terminal with `TERM=dumb` gets the plain questions.
- An Enter too many is ignored at any of a terminal's own questions, and so is one that's held down.
  But at the reasons menu it may have been meant to choose, so there the whole lines that follow it
  are dropped too, and only a half-typed one is kept.
- Ctrl-C or Ctrl-D at a question, or the end of piped answers, acts as `/quit`. In an empty lane or
  at a plain question, Ctrl-C ends the console without showing the total.
- A sensor line that's malformed or has an unknown class is shown as NOT CHARGED, gets no audit
  line, and doesn't stop the lane. Blank lines are ignored.
- A reading is a repeat if the latest audit line with its id has its axle count and, in either case,
  its class as the sensed one. It's shown as already charged, with the sum of its lines and its
  latest class, or as already waived. Any other reading with that id, even a waived one's, is shown
  as NOT CHARGED with the line's class and axles, and counts as one that couldn't be used. One
  that's malformed or has an unknown class is reported as that, whatever its id.
- The LEFT WAITING list comes at `/quit`, at anything that acts as `/quit` and at exit code 3. It
  has the waiting vehicle first, and then the rest in order, repeats and bad readings included.
  Blank lines, line breaks and byte order marks are left out, and a control character is shown as
  U+FFFD. It changes no exit code. A device, such as a serial line, counts as a pipe.
- If a read of the pipe ends inside a line, the console waits up to 0.1 s for the rest before it
  asks its next question, and again before it stops, so that the next console gets whole lines.
- After a restart, a vehicle that was waiting is asked about only if the feed gives it again, as a
  file does and a pipe doesn't.
- If the keyboard or the feed can't be read, the feed is a file that has changed, or it's a pipe
  that ends in the middle of a line, the console stops without charging the waiting vehicle or
  showing the total. But a terminal that hangs up during a question shows the total and ends the
  console with SIGHUP, unless it gets the plain questions.
- Only the lines that a feed file had at the start are asked about. If it's rewritten, the console
  stops at the first line that it finds to differ, or else at the end. One that can't be read at the
  start gives exit code 2. Its last line is believed without a line break, if it hasn't changed.
- If an audit line can't be written, the console stops without showing the charge, change or waiver.
- If the audit file is gone, or has fewer lines for a vehicle than the console knew of, the console
  stops at its next vehicle, charge, fix or total, and writes nothing. It follows any other edit
  that isn't damage, such as a changed fare. A console that's started without the file begins a new
  shift.
- An audit file is damaged if all of a vehicle's lines add up to less than 0.00. So is one with a
  line that has no class and no waiver's reason, or that has both.
- A last audit line that a crash could have left unfinished is removed, and quoted on standard
  error. It has zeros in it, or is just the start of a line. But if it gets as far as the fare, in a
  file that another program has rewritten, it stops the console until someone mends the file. So
  does any other line that can't be read. Other damage that looks like a crash is removed too.
- If the output can't be written, the console goes on charging, and reports that as it exits.
- Two consoles may share an audit file. The first to answer for an id charges it, and the other's
  reading is then a repeat or NOT CHARGED, as above. The same goes for a waiver.
- If a vehicle gets another line during a fix, the fix writes nothing and says that it was changed
  at another console. So it does if the change was undone again, if the fix would have left the
  vehicle unchanged, or if someone edited the vehicle's reading, class or fare in the file.
