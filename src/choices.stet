// The managers that each person may be given, before any loop is looked for.
import ./chart { Managers }
import ./comparison { Comparison }
import ./moves { Move }
import ./pairing { Pairing }
import ./staffing { PersonId }
import ./staffing_rules { is_explained }

// Someone whose row is kept has nobody in either table, since the chart leaves their line out.
pub data Choices {
  first: Managers,  // Their line if it's right, or else their team's move, or else who is due.
  fallback: Managers,  // That day's manager, which is the one that breaks a loop.
  movers: Set<PersonId>,  // Those whose first choice is a move to someone other than who is due.
}

pub spec fn are_explained(both: Comparison, managers: Managers, except: [PersonId]) -> Bool {
  managers.items.size == both.staff.people.size and every person: PersonId, _ in both.staff.people {
    both.is_kept(person)
      or except.has(person)
      or is_explained(both.staff, person, managers.items[Int(person)])
  }
}

pub spec fn Choices.are_right(self, both: Comparison) -> Bool {
  are_explained(both, @first, []) and are_explained(both, @fallback, [])
}

pub fn Choices.new(both: Comparison, paired: Pairing, team_moves: [Move]) -> Choices {
  proved require every move in team_moves { moves.may_take(both.staff, move.route, move.people) }
  claim result.are_right(both)

  var first = Managers.new(), fallback = Managers.new(), movers = Set<PersonId>()
  for person: PersonId, _ in both.staff.people {
    first.push(match paired.accepted_line(both, person) {
      some(line) => line.manager
      none => paired.job_of(both, person).due_manager(both.staff, person)
    })

    fallback.push(both.staff.current_manager(person))
  }

  // A move only has people whose lines are wrong, so it replaces the manager who is due.
  for move in team_moves {
    for person in move.people {
      if first[person] != move.route.to and not both.is_kept(person) { movers.add(person) }
      first[person] = move.route.to
    }
  }

  for person, _ in both.matches {
    if not both.is_kept(person) { continue }

    first[person] = none
    fallback[person] = none
  }

  Choices { first, fallback, movers }
}

// Returns the first choices, but with the manager who is due for those who are `giving_up` theirs.
pub fn Choices.wanted(
  self,
  both: Comparison,
  paired: Pairing,
  giving_up: Set<PersonId>,
) -> Managers {
  proved require @are_right(both)
  claim are_explained(both, result, [])

  var managers = copy @first
  for person in giving_up {
    managers[person] = paired.job_of(both, person).due_manager(both.staff, person)
  }

  managers
}
