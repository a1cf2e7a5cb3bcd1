// Acting appointments and loans, which put a person somewhere else for a time.
import time { Date }
import ./employees { Number }
import ./sheet

pub table Kind | noun: Str {
  acting       | "acting appointment"
  loan         | "loan"
}

// Where the person goes. Positions are named by their codes, since a past or future assignment may
// name one that doesn't exist today.
pub type Role = acting_in(Text) | lent_under(Text) | lent_outside

pub data Assignment {
  line: Int,
  employee: Number,
  written: Text,  // The number as this row has it.
  name: Text?,    // Only needed for someone who comes from another department.
  role: Role,
  start: Date,
  end: Date,
}

pub fn Assignment.kind(self) -> Kind {
  if @role is :acting_in(_) { :acting } else { :loan }
}

pub fn Assignment.covers(self, day: Date) -> Bool { not (day < @start or @end < day) }

// Returns the assignments that may explain a difference on `day`.
pub fn in_force(all: [Assignment], day: Date) -> List<Assignment> {
  claim every assignment in result { all.has(assignment) }
  claim every assignment in result { assignment.start <= day <= assignment.end }
  claim every assignment in all {
    if assignment.start <= day <= assignment.end { result.has(assignment) }
  }

  all.filter(assignment => assignment.covers(day))
}

pub fn parse(text: Str) -> List<Assignment> {
  var all = List<Assignment>()
  sheet.each_row(text, ["employee", "kind", "position", "start", "end"], row => {
    kind = Kind.from_name(row.required("kind").lower_ascii())
      else fail row.invalid("kind has to be acting or loan")
    role: Role = match kind {
      :acting => :acting_in(row.required("position"))
      :loan => if row.optional("position") is some(host) {
        :lent_under(host)
      } else {
        :lent_outside
      }
    }

    (start, end) = (row.date("start"), row.date("end"))
    if end < start { fail row.invalid("it ends before it starts") }

    (written, name) = (row.required("employee"), row.optional("name"))
    employee = employees.number(written)
    all.push(Assignment { line: row.line, employee, written, name, role, start, end })
  })

  all
}
