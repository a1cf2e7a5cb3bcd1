// Words a plan for the administrators who will carry it out.
import printf
import ./comparison { Comparison }
import ./directory { Listing, TeamId }
import ./lines { Explanation }
import ./moves { Move }
import ./nicknames
import ./pairing { Regrouping, Transfer }
import ./plan { Edit, Plan, Step }
import ./positions { NameId }
import ./reasons { Reason }
import ./staffing { PersonId }

pub fn render(both: Comparison, plan: Plan) -> Text {
  var out = "The directory against the personnel system on {both.staff.day}\n"
  out.add("Headcount: {both.staff.headcount().with_commas()}\n")

  lookalikes = nicknames.find(both, plan.steps)
  var teams = List<Text>(), individuals = List<Text>()
  for at, step in plan.steps {
    edit section = match step.finding {
      :regrouped(_) | :moved(_) => teams
      :individual(_) | :departed(_) => individuals
    }

    var entry = "{at + 1}. {describe(both, step)}"
    if step.finding is :departed(id) and lookalikes.get(id) is some(person) {
      entry.add(" If this is {name_of(both, person)}, add an alias instead.")
    }

    section.push(entry)
  }

  add_section(edit out, "Teams", teams)
  add_section(edit out, "Individual corrections", individuals)
  add_section(
    edit out,
    "Explained, with nothing to correct",
    explanations(both, plan.explained) + kept_entries(both, plan),
  )
  out.add(
    if plan.steps.is_empty() {
      "\nThere's nothing to correct.\n"
    } else {
      "\nMake the changes in the order of their numbers, so that none creates a reporting loop.\n"
    }
  )

  if plan.steps.any(step => step.edits.any(change => change is :remove(_))) {
    out.add("Line numbers are those of the original file, so blank a line and don't delete it.\n")
  }

  out
}

fn add_section(edit out: Text, title: Str, entries: [Text]) {
  if entries.is_empty() { return }

  out.add("\n{title}\n")
  for entry in entries { out.add("  {printf.replace_control_chars(entry)}\n") }
}

pub fn describe(both: Comparison, step: Step) -> Text {
  finding = describe_finding(both, step)
  "{finding} {describe_reason(both, reasons.for_step(both, step) else return finding)}"
}

fn describe_reason(both: Comparison, reason: Reason) -> Text {
  match reason {
    :outside_dates(assignment) => {
      subject = "The {assignment.kind().noun} of {listed_name(both, assignment.employee)}"
      if assignment.end < both.staff.day {
        "{subject} ended on {assignment.end}."
      } else {
        "{subject} doesn't start until {assignment.start}."
      }
    }
    :skipped_level => "The directory skips a level that isn't vacant."
    :would_loop => "Their usual line would lead into a loop while an assignment lasts."
  }
}

fn describe_finding(both: Comparison, step: Step) -> Text {
  match step.finding {
    :regrouped(regrouping) => describe_regrouping(both, regrouping)
    :moved(move) => describe_move(both, move)
    :individual(person) => {
      "{name_of(both, person)}: {step.edits.map(change => instruction(both, change)).join("; ")}."
    }
    :departed(id) => {
      listing = both.listing(id)
      if both.directory.has_kept_row(listing.employee) {
        "{leaver_name(both, listing)}: {instruction(both, :remove(id))}."
      } else {
        "{leaver_name(both, listing)}: remove line {listing.line}. They hold no position."
      }
    }
  }
}

fn describe_regrouping(both: Comparison, regrouping: Regrouping) -> Text {
  match regrouping {
    :renamed(Transfer { team, name, people }) => {
      "Outdated: {team_name(both, team)} has the members of {unit_name(both, name)}. "
        + "List {head_count(people.size)} under that name."
    }
    :merged(name, teams, transfers) => {
      "Merged: {series(teams.map(team => team_name(both, team)))} are one team. "
        + "List {head_count(transfers.sum(each => each.people.size))} under {unit_name(both, name)}."
    }
    :split(team, transfers) => {
      parts =
        transfers.map(each => "{head_count(each.people.size)} under {unit_name(both, each.name)}")
      "Split: {team_name(both, team)} combines separate teams. List {series(parts)}."
    }
    :closed(team, to_remove) => {
      lines = to_remove.map(id => "{both.listing(id).line}")
      removal = if lines.is_empty() {
        "Its people are corrected one by one."
      } else {
        "Remove {if lines.size == 1 { "line" } else { "lines" }} {series(lines)}, "
          + "for people who have left or are listed elsewhere."
      }

      "Outdated: {team_name(both, team)} matches no official team. {removal}"
    }
  }
}

fn describe_move(both: Comparison, move: Move) -> Text {
  teams = move.teams.map((unit, size) => {
    "{head_count(size)} in {unit_name(both, both.staff.tree.name_of(unit))}"
  })

  heading = if move.route.is_internal { "New manager" } else { "Moved" }
  (from, to) = (listed_name(both, move.route.from), name_of(both, move.route.to))
  people = move.people_to_change(both)
  whose = if people is [only] { name_of(both, only) } else { "{people.size} of them" }
  "{heading}: {series(teams)}, from {from} to {to}. Change the manager of {whose}."
}

// Gives each assignment an entry, and all the vacancies one.
pub fn explanations(both: Comparison, explained: Map<Explanation, Int>) -> List<Text> {
  var entries = List<Text>(), vacant = List<Text>(), under_vacant = 0
  for explanation, count in explained {
    match explanation {
      :vacancy(position) => {
        vacant.push(both.staff.tree.positions[position].code)
        under_vacant += count
      }
      :assignment(person) =>
        entries.push("{describe_assignment(both, person)} ({head_count(count)}).")
    }
  }

  if not vacant.is_empty() {
    entries.push("Levels skipped for a vacancy in {series(vacant)} ({head_count(under_vacant)}).")
  }

  entries
}

fn kept_entries(both: Comparison, plan: Plan) -> List<Text> {
  var entries = plan.held_back.map(person => {
    manager = name_of(both, both.staff.current_manager(person))
    "{name_of(both, person)} can't be listed under {manager}, since a kept row would make that a loop."
  })

  if plan.spared > 0 {
    entries.push("Kept as listed, though the personnel system differs ({head_count(plan.spared)}).")
  }

  entries
}

fn describe_assignment(both: Comparison, person: PersonId) -> Text {
  assignment = both.staff.people[person].assignment else panic("only an assignment explains this")
  role = match assignment.role {
    :acting_in(code) => "is acting in {code}"
    :lent_under(code) => "is on loan under {code}"
    :lent_outside => "is on loan to another department"
  }

  "{name_of(both, person)} {role} from {assignment.start} to {assignment.end}"
}

fn instruction(both: Comparison, change: Edit) -> Text {
  match change {
    :add(_, label, manager) => "add to \"{label}\", reporting to {name_of(both, manager)}"
    :set_team(id, label) => "change team from \"{both.listing(id).label}\" to \"{label}\""
    :set_manager(id, manager) => {
      "change manager from {listed_name(both, both.listing(id).manager)} to {name_of(both, manager)}"
    }
    :remove(id) => "remove the duplicate on line {both.listing(id).line}"
  }
}

fn name_of(both: Comparison, person: PersonId?) -> Text {
  found = both.staff.people[person else return "nobody"]
  "{found.name} ({found.written})"
}

fn listed_name(both: Comparison, manager: Text?) -> Text {
  employee = manager else return "nobody"
  if both.staff.find(employee) is some(person) { return name_of(both, person) }

  written = both.directory.written(employee)
  match both.directory.identifier {
    :number => "employee {written}"
    :full_name(_, _) => written
  }
}

fn leaver_name(both: Comparison, listing: Listing) -> Text {
  written = both.directory.written(listing.employee)
  match both.directory.identifier {
    :number => "{listing.name} ({written})"
    :full_name(_, _) => written
  }
}

fn team_name(both: Comparison, team: TeamId) -> Text {
  both.directory.teams[team].labels.map(label => "\"{label}\"").join(" / ")
}

fn unit_name(both: Comparison, name: NameId) -> Text {
  "\"{both.directory.label_for(both.staff, name)}\""
}

fn head_count(count: Int) -> Text { count.with_noun("person", "people") }

// Joins items as in "a, b and c".
fn series(items: [Text]) -> Text {
  if items.size <= 2 { return items.join(" and ") }
  "{items[..items.size - 1].join(", ")} and {items[items.size - 1]}"
}
