// Words a plan for the administrators who will carry it out.
import printf
import ./comparison { Comparison }
import ./directory { ListingId }
import ./plan { Edit, Plan, Step }
import ./staffing { PersonId }

pub fn render(both: Comparison, plan: Plan) -> Text {
  var out = "The directory against the personnel system on {both.staff.day}\n"
  out.add("Headcount: {both.staff.headcount().with_commas()}\n")

  var individuals = List<Text>()
  for at, step in plan.steps { individuals.push("{at + 1}. {describe(both, step)}") }

  add_section(edit out, "Individual corrections", individuals)
  out.add(
    if plan.steps.is_empty() {
      "\nThere's nothing to correct.\n"
    } else {
      "\nMake the changes in the order of their numbers, so that none creates a reporting loop.\n"
    }
  )
  out
}

fn add_section(edit out: Text, title: Str, entries: [Text]) {
  if entries.is_empty() { return }

  out.add("\n{title}\n")
  for entry in entries { out.add("  {printf.replace_control_chars(entry)}\n") }
}

pub fn describe(both: Comparison, step: Step) -> Text {
  match step.finding {
    :individual(person) => {
      "{name_of(both, person)}: {step.edits.map(change => instruction(both, change)).join("; ")}."
    }
    :departed(id) => {
      listing = both.listing(id)
      "{listing.name} ({listing.employee}): remove line {listing.line}. They hold no position."
    }
  }
}

fn instruction(both: Comparison, change: Edit) -> Text {
  match change {
    :add(_, label, manager) => "add to \"{label}\", reporting to {name_of(both, manager)}"
    :set_team(id, label) => "change team from \"{both.listing(id).label}\" to \"{label}\""
    :set_manager(id, manager) => {
      "change manager from {listed_manager(both, id)} to {name_of(both, manager)}"
    }
    :remove(id) => "remove the duplicate on line {both.listing(id).line}"
  }
}

fn name_of(both: Comparison, person: PersonId?) -> Text {
  found = both.staff.people[person else return "nobody"]
  "{found.name} ({found.employee})"
}

fn listed_manager(both: Comparison, listing: ListingId) -> Text {
  employee = both.listing(listing).manager else return "nobody"
  name_of(both, both.staff.find(employee) else return "employee {employee}")
}
