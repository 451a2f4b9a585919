// Compares whole shifts with a simple model. It's written from the rules, and has to stay apart
// from the code that it checks.
import server/scenarios { run_command }
import ./scenes { arguments, audited, totals, with_feed }

// The test lane again, for a model that shares nothing with the program.
table Kind | code: Str | max_axles: Int | cents: Int {
  moto     | "MOTO"    | 2              | 150
  car      | "CAR"     | 2              | 300
  trailer  | "CARTR"   | 4              | 450
  bus      | "BUS"     | 3              | 600
  truck    | "TRUCK"   | 4              | 900
  heavy    | "HEAVY"   | 99             | 1400
}

type Axles = Int where 0 <= it <= 6

// What the attendant tries: /same if `repeats`, or else a class, or none for a waiver. If that
// falls through, they press Enter.
data Try { repeats: Bool, wanted: Kind?, gives_reason: Bool, has_permit: Bool, confirms: Bool }

// What a vehicle ends in. With no reason, `reason` is empty.
data Choice { class: Kind?, reason: Text = "" }

// `vehicle` picks one that has been served. With none, it's a bare /fix.
data Fix { vehicle: u8?, attempt: Try }

type Fixes = List<Fix> where it.size <= 3

// A vehicle, and the fixes that are made while it waits.
data Visit { sensed: Kind, axles: Axles, attempt: Try, fixes: Fixes }

type Visits = List<Visit> where it.size <= 12

// Returns what the attendant types for a vehicle that would be `current` if they pressed Enter, and
// what the spec says it ends in.
fn play(visit: Visit, attempt: Try, current: Kind?, corrected: Choice?) -> (Text, Choice) {
  kept = Choice { class: current }
  var keys = "{attempt.wanted?.code else "/waive"}\n", wanted = Choice { class: attempt.wanted }
  if attempt.repeats {
    keys = "/same\n"
    wanted = corrected else return ("{keys}\n", kept)
  }

  if wanted.class == current { return (keys, kept) }
  if wanted.class is some(kind) and Int(kind) >= Int(visit.sensed) {
    wanted.reason = ""
  } else if wanted.class is some(kind) and visit.axles > kind.max_axles {
    return ("{keys}\n", kept)
  } else if wanted.reason == "" {
    if not attempt.gives_reason { return ("{keys}\n\n", kept) }
    (number, reason) = menu_item(wanted.class, attempt.has_permit)
    keys += "{number}\n"
    wanted.reason = reason
  }

  if attempt.confirms { ("{keys}y\n", wanted) } else { ("{keys}n\n\n", kept) }
}

table menu_item(class: Kind?, has_permit: Bool) -> (Int, Str) {
  none | _     => (3, "emergency")
  _    | true  => (4, "permit")
  _    | false => (5, "supervisor")
}

fn is_correction(visit: Visit, choice: Choice) -> Bool {
  choice.class is some(kind) and kind != visit.sensed
}

fn cents_for(class: Kind?) -> Int { class?.cents else 0 }

fn amount(cents: Int) -> Text {
  "{if cents < 0 { "-" } else { "" }}{cents.abs() / 100}.{(cents.abs() % 100).zero_pad(2)}"
}

fn line_for(id: Int, visit: Visit, choice: Choice, cents: Int) -> Text {
  "{id},{visit.axles},{visit.sensed.code},{choice.class?.code else ""},{choice.reason},{amount(cents)}"
}

test "a shift matches a simple model" (visits: Visits) with scenarios {
  var feed = "", input = "", lines = List<Text>(), held = List<Kind?>(), last_id = 0
  var corrected: Choice? = none
  for id, visit in visits {
    feed += "{id} {visit.sensed.code} {visit.axles}\n"
    for Fix { vehicle, attempt } in visit.fixes {
      if id == 0 {
        input += "/fix\n"
        continue
      }

      target = if vehicle is some(pick) { Int(pick) % id } else { last_id }
      (keys, choice) = play(visits[target], attempt, held[target], corrected)
      input += if vehicle is none { "/fix\n{keys}" } else { "/fix {target}\n{keys}" }
      if choice.class == held[target] { continue }
      lines.push(
        line_for(target, visits[target], choice, cents_for(choice.class) - cents_for(held[target]))
      )
      held[target] = choice.class
      last_id = target
      if is_correction(visits[target], choice) { corrected = choice }
    }

    (keys, choice) = play(visit, visit.attempt, visit.sensed, corrected)
    input += keys
    lines.push(line_for(id, visit, choice, cents_for(choice.class)))
    held.push(choice.class)
    last_id = id
    if is_correction(visit, choice) { corrected = choice }
  }

  cents = held.sum(class => cents_for(class))
  waived = held.count(class => class is none)
  apart = if waived == 0 { "" } else { ", {waived} waived" }
  total = "{amount(cents)} from {(held.size - waived).with_noun("vehicle", "vehicles")}{apart}"
  with_feed(feed, () => {
    outcome = run_command(arguments, input: input)
    expect totals(outcome) == [total[..]] and drawer_after(outcome.stdout) == cents
    expect audited() == lines
    expect totals(run_command(arguments)) == [total[..]]
  })
}

// Returns the cents that an attendant would have, who took and gave back just what they were told.
fn drawer_after(output: Str) -> Int {
  cents_after(output, "Charged ")
    + cents_after(output, "Collect ")
    - cents_after(output, "Give back ")
}

fn cents_after(output: Str, words: Str) -> Int {
  output.lines()
    .filter_map(line => line.cut_text(words).1)
    .sum(rest => rest.cut(':').0.replace(".", "").to_int() else panic("an amount follows"))
}
