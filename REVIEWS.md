# Reviews

## 2027-01-07, at 46eeccf
Two bugs, both seen in the built program, with sample/classes.csv.

### 1. A half-typed answer is thrown away, and its Enter then charges the sensed class
**Input.** At a terminal with `TERM=xterm`, and a feed of `1 TRUCK 2` and `2 TRUCK 2`, type `car`,
Enter, and Enter for the first reason. Then let `y`, Enter and `/same` arrive together, as keys that
are typed ahead do over a link that lags. Press Enter a moment later. In tmux, those last two are:

    tmux send-keys y Enter /same; sleep 1; tmux send-keys Enter

**Right answer.** `Same as vehicle 1: CAR, ...` and the y/n question for 3.00. NOTES.md says that
lines entered before a vehicle was shown are dropped, but "A half-typed line is kept."

**What it did.** `/same` vanished with no message, and the Enter that was meant to end it wrote
`2,2,TRUCK,TRUCK,,9.00`, in five runs out of five:

    Vehicle 2: sensed TRUCK (Rigid truck), 2 axles, fare 9.00
    Class [TRUCK]:
    Charged 9.00: vehicle 2 as TRUCK

It's the same for `/total` or `/quit` that arrives with a confirming Enter: the command isn't run,
and its Enter charges the next vehicle, even one that comes after the lane has been empty. The text
was kept when it came 1 ms or more after the Enter, and with `TERM=dumb`.

### 2. With the sensors on standard input, readings are taken for answers and lost
**Input.** `--sensors -` is refused, so this is how someone might pipe in a live lane:

    (echo '1 CAR 2'; sleep 1; echo; sleep 1; echo '2 BUS 2'; sleep 1; echo '3 BUS 2') |
      tmp/main --classes sample/classes.csv --sensors /dev/stdin --audit tmp/shift.csv

**Right answer.** Either the console refuses to start, or it charges nobody unanswered and accounts
for all three readings. By NOTES.md, every reading taken from a pipe is charged, waived, reported or
listed (rule 8), and blank sensor lines are ignored. By SPEC.md, the attendant must accept a class.

**What it did.** The blank line charged vehicle 1 3.00, with no attendant. Vehicle 3's reading got
`No such class`, and its id was never shown, audited or listed. The exit code was 0.

### For the owner to decide
These are gaps that README.md or NOTES.md names. I tried each, and each can cost money.
- **A queue that's left in the pipe.** Vehicle 1 is waiting, the sensors write 2 and 3 and close the
  pipe, and the attendant types `/quit`. Only 1 is listed, 2 and 3 are gone, and the exit code is 0.
- **A kill** loses the readings that had been taken from the pipe. The next console doesn't know.
- **A restart without the audit file** charges a feed file's vehicles again, with no warning.
- **Damage that looks like a crash.** With the file's last 120 bytes zeroed, three paid vehicles
  were removed as "an unfinished line" and charged again. So was one whose fare had been edited to
  `3` and saved with no line break.
- **A reading that's split by a restart.** `10`, a restart and `42 CAR 2` charged vehicle 42.
- **A feed file that's cut off in an axle count.** A last line of `2 HEAVY 1`, which could have been
  12 axles, was lowered to MOTO.
- **A new vehicle with a used id,** class and axles goes through as already charged.
- **Output that can't be written.** Piped answers charged every vehicle, and none was shown.

Not named there: with a queue, a second Enter 0.2 s after the first charges the next vehicle. One
after 0.15 s was dropped.

### Tried, with nothing wrong
- The cases of ticket.jsonl and turns.jsonl, which gave the exact output and exit code.
- Twenty odd class tables, with misspelled, missing and repeated columns, and bad or huge fares.
- Audit files with a byte order mark, CR LF, quotes, blank lines, a second header or a torn end. One
  behind a link, one that hit a size limit, and the feed or the table given as the audit file.
- Forty random shifts of three consoles at once, with `/same`, `/fix` and `/waive`. In all 5,205
  lines, the sums, reasons and axle limits held, and the money on the screens matched the file.
- Two consoles charging 5,000 vehicles each into one file, which took 4 s.
- 1,200 readings through pipes in random pieces, with pauses around the 0.1 s limit. A feed file
  whose reads take 0.15 s, a serial line that hangs up, and closed standard streams.
- At a terminal: Tab, a paste, Esc, stray keys at the menu and the y/n question, Ctrl-C, Ctrl-Z,
  SIGTERM, a tiny window, output through `tee`, and vehicles that arrive during a fix.

### What's called proved
README.md spoke of the audit file where the claims are about the console's copy of it. In a scratch
copy, I made the lookup of a vehicle skip the file's changes and mark them as read. Every claim was
still proved, and 11 tests failed. The real program does read them, and README.md now says that this
is only tested.

## 2027-01-07, at 1dd59f0
A second review of the same code, so the two bugs above are still open. Three more, all seen in the
built program, with sample/classes.csv. The first is in how README.md says to set up a live lane.

### 3. A restart in a live lane loses the queue, though the sensors keep the pipe open
**Input.** The sensors open a named pipe in the usual way, for writing, and keep it open. The
attendant quits with 1 at the booth and 2 and 3 queued, and 4 comes before the restart.

    mkfifo tmp/lane
    booth='tmp/main --classes sample/classes.csv --sensors tmp/lane --audit tmp/shift.csv'
    sh -c 'echo 1 CAR 2; sleep 1; echo 2 CAR 2; echo 3 CAR 2; sleep 2; echo 4 CAR 2; sleep 3' \
      > tmp/lane &
    (sleep 2; echo /quit) | $booth; sleep 2; yes '' | timeout 4 $booth

**Right answer.** 1 is listed, and the second console charges 2, 3 and 4. README.md says to "use a
named pipe that the sensors keep open", and that "Later lines stay in the pipe, if the sensors keep
it open."

**What it did.** It listed only 1. Writing 4 killed the sensors with SIGPIPE, and 2 and 3 went with
them. The second console said `Waiting for a vehicle.` and nothing more, so three vehicles were
never charged or listed. Sensors that ignore SIGPIPE got an error for 4, and lost just that one. All
three were charged only when the sensors opened the pipe for reading too (`1<> tmp/lane`), which
README.md doesn't ask for. Unlike the first gap above, the sensors never chose to close the pipe.

### 4. After an Enter too many, a typed class is thrown away and the sensed one is charged
This looks like bug 1, but no new vehicle is shown in between, so check it apart.

**Input.** At a terminal with `TERM` not `dumb`, and a feed of `1 TRUCK 2`:

    tmux send-keys /total Enter Enter bus; sleep 1; tmux send-keys Enter

The keys needn't come together if the console is busy. With another process holding the audit file's
lock during `/total`, it happened with the Enter and `bus` typed 0.35 s apart.

**Right answer.** The reasons menu for BUS, as there is without the extra Enter. The console ignores
that Enter, so the line that's ended is `bus`, and NOTES.md says "A half-typed line is kept."

**What it did.** `bus` vanished with no message, and its Enter wrote `1,2,TRUCK,TRUCK,,9.00`, in
five runs out of five. It's the same after `n` at the y/n question, and after a refused class.

### 5. Spaces at the end of piped answers charge a vehicle
**Input.** One Enter and then an indent with no line break, as a script's quoted text often ends:

    printf '\n    ' |
      tmp/main --classes sample/classes.csv --sensors sample/sensors.txt --audit tmp/spaces.csv

**Right answer.** Only 1041 is charged, for a total of 3.00. README.md lists as proved that "The end
of the input is never taken for an Enter or a yes", and by NOTES.md it acts as `/quit`.

**What it did.** It also charged 1042 9.00, and gave a total of 12.00 and exit code 0. A lone CR
charges a vehicle too, and so does a space and then Ctrl-D twice with `TERM=dumb`.

### For the owner to decide
- **A refund that's written and never shown.** I slowed the sync to 0.4 s, and during a fix from
  TRUCK to CAR sent SIGTERM, or moved the audit file. The file kept the `-6.00` line, but `Give back
  6.00` was never shown. The move gave exit code 3, as a failed write does. A restart just said
  `already charged 3.00`, so nothing tells the attendant that the driver is owed money.
- **A waiver that's typed ahead can get another reason.** If `/waive` and two Enters arrive
  together, the second Enter is dropped. The `y` that was meant to confirm then searches the menu
  and picks "Driver didn't pay", and another `y` writes `unpaid` in place of `no_vehicle`. The
  menu's line shows that reason, but the y/n question names none.
- **An impatient Enter with `TERM=dumb`.** One that's pressed while `/total` is slow charges the
  waiting vehicle. At other terminals it's dropped.

### Tried, with nothing wrong
- 400 random shifts against a model of my own, each run four times with a class table whose order,
  case, fares and limits changed, with `/fix`, `/waive` and `/same`. All 3,392 lines matched.
- 1,435 runs with one system call made to fail: sync, write, read, lock, stat, open, truncate, close
  or an attribute. No earlier line was lost, and the screen's money matched the file, except where
  the file seemed to move during a write, as in the refund above.
- Codes and ids such as `NA`, `null`, `007` and `1e3`, an id of 3 MB, and huge axle counts. Tables
  with decimal commas, stray quotes or Latin-1. Piped answers with a byte order mark and CR LF.
- A restart on 20,000 vehicles, which took under 2 s with the audit file dated tomorrow, behind a
  link, on tmpfs or with no extended attributes. An edit that kept the file's size and date.
- A device or a folder as the audit file, and a pipe whose sensors start after the console.
- At a terminal: Tab on codes of mixed case or in mid-word, Ctrl-R, Ctrl-S, Alt-Enter, resizing the
  window during a question, and standard error sent to a file.
