// The lane's class table, and the completion of its codes.
import csv

pub type Money = Decimal(2)
pub type Fare = Money where it >= 0, "can't be negative"

// A class code or a vehicle's id. It can't be taken for a command, which starts with a slash, and
// it's safe to print and to open in a spreadsheet.
pub type Code = Text
  where is_code(it), "must start with a letter or a digit, and have only those, - and _"

fn is_code(text: Str) -> Bool {
  first = text.get(0) else return false
  (first.is_letter() or first.is_digit())
    and text.bytes.all(byte => byte.is_letter() or byte.is_digit() or byte is '-' | '_')
}

// `rank` is the class's position in the table, which lists the lowest class first. A class with no
// `max_axles` takes any number.
pub data Class { code: Code, name: Text, max_axles: Size?, fare: Fare, rank: Size }

pub type ClassTable { pub readonly classes: List<Class> }

data Row is csv.Csv { code: Code, name: Text, max_axles: Size?, fare: Fare }

pub type TableError = no_classes | repeated_code(Text)

pub TableError is Shown {
  fn text(self) -> Text {
    match self {
      :no_classes => "the table has no classes"
      :repeated_code(code) => "the code {code} is in the table twice"
    }
  }
}

pub fn ClassTable.parse(text: Str) -> ClassTable {
  var parsed = ClassTable { classes: [] }
  for rank, row in csv.decode<Row>(text, ',', csv.RecordOptions { trim_cells: true }) {
    if parsed.find(row.code) is not none { fail TableError.repeated_code(row.code) }
    Row { code, name, max_axles, fare } = row
    parsed.classes.push(Class { code, name, max_axles, fare, rank })
  }

  if parsed.classes.is_empty() { fail TableError.no_classes }
  parsed
}

// Returns the class with exactly this code, in upper or lower case.
pub fn ClassTable.find(self, code: Str) -> Class? {
  @classes.first_where(class => class.code.equals_no_case_ascii(code))
}

// Returns the classes whose codes start with `prefix`, lowest first.
pub fn ClassTable.starting_with(self, prefix: Str) -> List<Class> {
  wanted = prefix.lower_ascii()
  @classes.filter(class => class.code.lower_ascii().starts_with(wanted))
}

// Returns the classes that `typed` could stand for. A whole code means just its own class, or CAR
// couldn't be chosen in a table that also has CARTR.
pub fn ClassTable.complete(self, typed: Str) -> List<Class> {
  if @find(typed) is some(class) { [class] } else { @starting_with(typed) }
}
