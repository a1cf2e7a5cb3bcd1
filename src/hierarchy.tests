import ./loops { looping_lines }
import ./worlds { Entry }

type Employee = Int where 0 <= it < 6

test "a link can be taken just if it would be in no loop, whatever was asked before" (
  tries: List<(Employee, Employee, Bool)>,
) {
  var listed = Hierarchy(), entries = List<Entry>()
  for (employee, manager, is_added) in tries.first_items(12) {
    link = Link { employee: "{employee}", manager: "{manager}" }
    entry = Entry { employee: "{employee}", team: "", manager: "{manager}" }
    expect listed.can_take([link])
      != looping_lines(entries + [entry]).has((entry.employee, entry.manager))
    if is_added {
      listed.add(link)
      entries.push(entry)
    }
  }
}
