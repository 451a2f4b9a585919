// The lane's class table, and the completion of its codes.
import csv

pub type Money = Decimal(2)
pub type Fare = Money where it >= 0, "can't be negative"

// A class code or a vehicle's id. It can't be taken for a command, which starts with a slash, and
// it's safe to print and to open in a spreadsheet.
pub type Code = Text
  where is_code(it), "must start with a letter or a digit, and have only those, - and _"

fn is_code(text: Str) -> Bool {
  first = text.get(0) else return false
  (first.is_letter() or first.is_digit())
    and text.bytes.all(byte => byte.is_letter() or byte.is_digit() or byte is '-' | '_')
}

// `rank` is the class's position in the table, which lists the lowest class first. A class with no
// `max_axles` takes any number.
pub data Class { code: Code, name: Text, max_axles: Size?, fare: Fare, rank: Size }

pub type ClassTable { pub readonly classes: List<Class> }
  // So a class with a smaller rank really is earlier in the table.
  claim every position, class in @classes { class.rank == position }
  // A whole code stands for one class.
  claim every i, first in @classes {
    every j, second in @classes { i == j or not first.has_code(second.code) }
  }

pub spec fn Class.has_code(self, code: [u8]) -> Bool {
  @code.bytes.lower_ascii() == code.lower_ascii()
}

spec fn Class.starts_with(self, prefix: [u8]) -> Bool {
  prefix.lower_ascii().is_prefix_of(@code.bytes.lower_ascii())
}

// Whether `typed` names this class of the table: it's the whole code, or it starts no other.
pub spec fn ClassTable.is_named(self, class: Class, typed: [u8]) -> Bool {
  @classes.has(class)
    and class.starts_with(typed)
    and (class.has_code(typed)
      or every other in @classes { other == class or not other.starts_with(typed) })
}

data Row is csv.Csv { code: Code, name: Text, max_axles: Size?, fare: Fare }

spec fn Class.is_from(self, row: Row) -> Bool {
  @code == row.code and @name == row.name and @max_axles == row.max_axles and @fare == row.fare
}

pub type TableError = no_classes | repeated_code(Text)

pub TableError is Shown {
  fn text(self) -> Text {
    match self {
      :no_classes => "the table has no classes"
      :repeated_code(code) => "the code {code} is in the table twice"
    }
  }
}

pub fn ClassTable.parse(text: Str) -> ClassTable {
  // Each class is the file's row at that position.
  claim if succeeds {
    last csv.decode<Row>(source, _, _) returned rows
      and source == text
      and result.classes.size == rows.size
      and every position, row in rows { result.classes[position].is_from(row) }
  }

  var parsed = ClassTable { classes: [] }
  for rank, row in csv.decode<Row>(text, ',', csv.RecordOptions { trim_cells: true }) {
    if parsed.find(row.code) is not none { fail TableError.repeated_code(row.code) }
    Row { code, name, max_axles, fare } = row
    parsed.classes.push(Class { code, name, max_axles, fare, rank })
  }

  if parsed.classes.is_empty() { fail TableError.no_classes }
  parsed
}

// Returns the class with exactly this code, in upper or lower case.
pub fn ClassTable.find(self, code: Str) -> Class? {
  claim if result is some(class) { @classes.has(class) and class.has_code(code) }
  claim if result is none {
    every class in @classes { not class.has_code(code) }
  }

  @classes.first_where(class => class.code.equals_no_case_ascii(code))
}

// Returns the classes whose codes start with `prefix`, lowest first.
pub fn ClassTable.starting_with(self, prefix: Str) -> List<Class> {
  wanted = prefix.lower_ascii()
  @classes.filter(class => class.code.lower_ascii().starts_with(wanted))
}

// Returns the classes that `typed` could stand for. A whole code means just its own class, or CAR
// couldn't be chosen in a table that also has CARTR.
pub fn ClassTable.complete(self, typed: Str) -> List<Class> {
  claim every class in result { @classes.has(class) and class.starts_with(typed) }
  claim if result is [class] { @is_named(class, typed) }

  // Every class can be chosen.
  claim every class in @classes {
    if @is_named(class, typed) { result == [class] }
  }

  if @find(typed) is some(class) { [class] } else { @starting_with(typed) }
}
