# Reviews

## 2027-01-07, at 46eeccf
Two bugs, both seen in the built program, with sample/classes.csv.

### 1. A half-typed answer is thrown away, and its Enter then charges the sensed class
**Input.** At a terminal with `TERM=xterm`, and a feed of `1 TRUCK 2` and `2 TRUCK 2`, type `car`,
Enter, and Enter for the first reason. Then let `y`, Enter and `/same` arrive together, as keys that
are typed ahead do over a link that lags. Press Enter a moment later. In tmux, those last two are:

    tmux send-keys y Enter /same; sleep 1; tmux send-keys Enter

**Right answer.** `Same as vehicle 1: CAR, ...` and the y/n question for 3.00. NOTES.md says that
lines entered before a vehicle was shown are dropped, but "A half-typed line is kept."

**What it did.** `/same` vanished with no message, and the Enter that was meant to end it wrote
`2,2,TRUCK,TRUCK,,9.00`, in five runs out of five:

    Vehicle 2: sensed TRUCK (Rigid truck), 2 axles, fare 9.00
    Class [TRUCK]:
    Charged 9.00: vehicle 2 as TRUCK

It's the same for `/total` or `/quit` that arrives with a confirming Enter: the command isn't run,
and its Enter charges the next vehicle, even one that comes after the lane has been empty. The text
was kept when it came 1 ms or more after the Enter, and with `TERM=dumb`.

### 2. With the sensors on standard input, readings are taken for answers and lost
**Input.** `--sensors -` is refused, so this is how someone might pipe in a live lane:

    (echo '1 CAR 2'; sleep 1; echo; sleep 1; echo '2 BUS 2'; sleep 1; echo '3 BUS 2') |
      tmp/main --classes sample/classes.csv --sensors /dev/stdin --audit tmp/shift.csv

**Right answer.** Either the console refuses to start, or it charges nobody unanswered and accounts
for all three readings. By NOTES.md, every reading taken from a pipe is charged, waived, reported or
listed (rule 8), and blank sensor lines are ignored. By SPEC.md, the attendant must accept a class.

**What it did.** The blank line charged vehicle 1 3.00, with no attendant. Vehicle 3's reading got
`No such class`, and its id was never shown, audited or listed. The exit code was 0.

### For the owner to decide
These are gaps that README.md or NOTES.md names. I tried each, and each can cost money.
- **A queue that's left in the pipe.** Vehicle 1 is waiting, the sensors write 2 and 3 and close the
  pipe, and the attendant types `/quit`. Only 1 is listed, 2 and 3 are gone, and the exit code is 0.
- **A kill** loses the readings that had been taken from the pipe. The next console doesn't know.
- **A restart without the audit file** charges a feed file's vehicles again, with no warning.
- **Damage that looks like a crash.** With the file's last 120 bytes zeroed, three paid vehicles
  were removed as "an unfinished line" and charged again. So was one whose fare had been edited to
  `3` and saved with no line break.
- **A reading that's split by a restart.** `10`, a restart and `42 CAR 2` charged vehicle 42.
- **A feed file that's cut off in an axle count.** A last line of `2 HEAVY 1`, which could have been
  12 axles, was lowered to MOTO.
- **A new vehicle with a used id,** class and axles goes through as already charged.
- **Output that can't be written.** Piped answers charged every vehicle, and none was shown.

Not named there: with a queue, a second Enter 0.2 s after the first charges the next vehicle. One
after 0.15 s was dropped.

### Tried, with nothing wrong
- The cases of ticket.jsonl and turns.jsonl, which gave the exact output and exit code.
- Twenty odd class tables, with misspelled, missing and repeated columns, and bad or huge fares.
- Audit files with a byte order mark, CR LF, quotes, blank lines, a second header or a torn end. One
  behind a link, one that hit a size limit, and the feed or the table given as the audit file.
- Forty random shifts of three consoles at once, with `/same`, `/fix` and `/waive`. In all 5,205
  lines, the sums, reasons and axle limits held, and the money on the screens matched the file.
- Two consoles charging 5,000 vehicles each into one file, which took 4 s.
- 1,200 readings through pipes in random pieces, with pauses around the 0.1 s limit. A feed file
  whose reads take 0.15 s, a serial line that hangs up, and closed standard streams.
- At a terminal: Tab, a paste, Esc, stray keys at the menu and the y/n question, Ctrl-C, Ctrl-Z,
  SIGTERM, a tiny window, output through `tee`, and vehicles that arrive during a fix.

### What's called proved
README.md spoke of the audit file where the claims are about the console's copy of it. In a scratch
copy, I made the lookup of a vehicle skip the file's changes and mark them as read. Every claim was
still proved, and 11 tests failed. The real program does read them, and README.md now says that this
is only tested.
