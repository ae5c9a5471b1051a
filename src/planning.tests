import ./bakers { Baker }
import ./product { Web }

// There are just four customers, so that complaints often share them.
type Customer = Int where 0 <= it <= 3
type Waiting = List<Customer> where it.size > 0
type Backlog = List<Waiting> where it.size > 0

test "a house call that's chosen is needed, and nobody idles while a customer is left waiting" (
  backlog: Backlog,
  orders: [u8?; 3],
) {
  hosts = backlog.map(waiting => Set.of(waiting.map(at => Baker.all[at])).keys())
  inbox = List.filled_by(hosts.size, at => {
    Complaint { number: at + 1, fault: :epoch, letters: [], status: :uninstalled(hosts[at]) }
  })

  jobs = Map.of(Programmer.all, who => {
    (who, Job.complaints(orders[Int(who)].map(order => Lead { number: order % inbox.size + 1 })))
  })

  duties = plan(jobs, Workshop.new(Web.new(1), 1), inbox)
  told = duties.filter(duty => orders[Int(duty.who)] is not none)
  choosers = duties.filter(duty => orders[Int(duty.who)] is none)
  var served = Set<Baker>()
  for at, duty in told + choosers {
    if duty.task is :visit(number) {
      if at >= told.size { expect hosts[number - 1].any(baker => not served.has(baker)) }
      served.extend(hosts[number - 1])
    } else {
      expect duty.task == :idle and at >= told.size
      expect hosts.all(bakers => bakers.all(baker => served.has(baker)))
    }
  }
}
