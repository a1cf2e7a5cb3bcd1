// Makes a plan's edits to the directory file, and leaves its other cells and columns as they are.
import csv
import ./comparison { Comparison }
import ./plan { Edit, Step }
import ./sheet
import ./staffing { PersonId }

// `text` has to be the file that the comparison's directory was read from.
pub fn apply(text: Str, both: Comparison, steps: [Step]) -> Text {
  {
    layout = sheet.layout(text, both.directory.identifier.columns())
    changes =
      steps.flat_map(step => step.edits.map(change => to_csv(both, layout.headings, change)))
    csv.with_changes(text, csv.Writer.for_programs(layout.separator), changes)
  } catch _ {
    panic("the directory was read from this text")
  }
}

fn to_csv(both: Comparison, columns: [Text], change: Edit) -> csv.Change {
  match change {
    :add(id, label, manager) => {
      person = both.staff.people[id]
      var cells = List<Text>.filled(columns.size, "")
      if both.directory.identifier is :number {
        cells[column(columns, "employee")] = person.written
      }

      cells[column(columns, "name")] = person.name
      cells[column(columns, "team")] = label
      cells[column(columns, "manager")] = manager_cell(both, manager)
      :append(cells)
    }
    :set_team(id, label) => :set(both.listing(id).row_number, column(columns, "team"), label)
    :set_manager(id, manager) =>
      :set(both.listing(id).row_number, column(columns, "manager"), manager_cell(both, manager))
    :remove(id) => :remove(both.listing(id).row_number)
  }
}

fn column(columns: [Text], name: Str) -> Size {
  columns.find_where(each => each == name) else panic("a directory has the columns that it needs")
}

fn manager_cell(both: Comparison, manager: PersonId?) -> Text {
  id = manager else return ""
  match both.directory.identifier {
    :number => both.staff.people[id].written
    :full_name(_, _) => name_in_own_row(both, id)
  }
}

// Someone who has no listing is added under their official name.
fn name_in_own_row(both: Comparison, person: PersonId) -> Text {
  found = both.matches.get(person) else return both.staff.people[person].name
  both.listing(found.listing).name
}
