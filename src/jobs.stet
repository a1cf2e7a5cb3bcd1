// Someone who is acting or on loan has two jobs, and their row's team and manager have to fit the
// same one. The team says which that is, and then the job says which managers are right.
//
// Ask `Pairing.job_of`, since a team that's regrouped goes by its new name. Until the teams are
// paired there's only `Directory.job_of`, which goes by the name in the row.
import ./lines
import ./staffing { Person, PersonId, Seat, Staffing }
import ./staffing_rules { is_explained }

// Which job a row is for. It's `open` unless its team is right for just one of two.
pub type Job = open | only(Seat)

// `right_seats` are those of the person's seats that the row's team is right for.
pub fn Job.of(person: Person, right_seats: [Seat]) -> Job {
  if person.seats.size > 1 and right_seats is [seat] { :only(seat) } else { :open }
}

// Returns false if this manager would call for another team.
pub fn Job.fits(self, staff: Staffing, person: PersonId, manager: PersonId?) -> Bool {
  match self {
    :open => true
    :only(seat) => lines.allows(staff, person, seat, manager)
  }
}

// Returns the manager to correct someone to: whoever is doing the job above theirs today. Those who
// act as their own manager get the next one.
pub fn Job.due_manager(self, staff: Staffing, person: PersonId) -> PersonId? {
  claim is_explained(staff, person, result)

  usual = staff.people[person].seats.first_where(
    seat => self == :only(seat) and not seat.is_temporary
  ) else return staff.current_manager(person)
  line = lines.from_seat(staff, person, usual).first_where(each => {
    manager = each.manager else return true
    manager != person and (each.is_to_actor() or staff.people[manager].assignment is none)
  }) else panic("the last line is to nobody, or to someone who is there")

  line.manager
}
