// Makes a plan's edits to the directory file, and leaves its other cells and columns as they are.
import csv
import ./comparison { Comparison }
import ./plan { Edit, Step }
import ./sheet
import ./staffing { PersonId }

// `text` has to be the file that the comparison's directory was read from.
pub fn apply(text: Str, both: Comparison, steps: [Step]) -> Text {
  {
    layout = sheet.layout(text, both.directory.identifier.columns())
    changes =
      steps.flat_map(step => step.edits.map(change => to_csv(both, layout.headings, change)))
    csv.with_changes(text, csv.Writer.for_programs(layout.separator), changes)
  } catch _ {
    panic("the directory was read from this text")
  }
}

fn to_csv(both: Comparison, columns: [Text], change: Edit) -> csv.Change {
  // Employee numbers are confidential, so none is written to a directory that goes by names.
  claim if both.directory.identifier is not :number {
    match result {
      :append(cells) => every cell in cells { is_public(both, change, cell) }
      :set(_, _, cell) => is_public(both, change, cell)
      else => result is :remove(_)
    }
  }

  match change {
    :add(id, label, manager) => {
      person = both.staff.people[id]
      var cells = List<Text>.filled(columns.size, "")
      if both.directory.identifier is :number {
        cells[column(columns, "employee")] = person.written
      }

      cells[column(columns, "name")] = person.name
      cells[column(columns, "team")] = label
      cells[column(columns, "manager")] = manager_cell(both, manager)
      :append(cells)
    }
    :set_team(id, label) => :set(both.listing(id).row_number, column(columns, "team"), label)
    :set_manager(id, manager) =>
      :set(both.listing(id).row_number, column(columns, "manager"), manager_cell(both, manager))
    :remove(id) => :remove(both.listing(id).row_number)
  }
}

// True of a blank, the edit's team, and a person's name from either side.
spec fn is_public(both: Comparison, change: Edit, cell: Text) -> Bool {
  cell == ""
    or (change is :add(_, label, _) | :set_team(_, label) and cell == label)
    or (any person in both.staff.people { cell == person.name })
    or any listing in both.directory.listings { cell == listing.name }
}

fn column(columns: [Text], name: Str) -> Size {
  columns.find_where(each => each == name) else panic("a directory has the columns that it needs")
}

fn manager_cell(both: Comparison, manager: PersonId?) -> Text {
  id = manager else return ""
  match both.directory.identifier {
    :number => both.staff.people[id].written
    :full_name(_, _) => name_in_own_row(both, id)
  }
}

// Someone who has no listing is added under their official name.
fn name_in_own_row(both: Comparison, person: PersonId) -> Text {
  found = both.matches.get(person) else return both.staff.people[person].name
  both.listing(found.listing).name
}
