import ./product { Web }

// There are just four customers, so that complaints often share them.
type Customer = Int where 0 <= it <= 3
type Waiting = List<Customer> where it.size > 0
type Backlog = List<Waiting> where it.size > 0

test "a house call that's chosen is needed, and nobody idles while a customer is left waiting" (
  backlog: Backlog,
  orders: [u8?; 3],
  delivery: (Programmer, Customer)?,
) {
  hosts = backlog.map(waiting => Set.of(waiting.map(at => Baker.all[at])).keys())
  inbox = List.filled_by(hosts.size, at => {
    Complaint { number: at + 1, fault: :epoch, letters: [], status: :uninstalled(hosts[at]) }
  })

  jobs = Map.of(Programmer.all, who => {
    (who, Job.complaints(orders[Int(who)].map(order => Lead { number: order % inbox.size + 1 })))
  })

  trip = delivery.map(((courier, at)) => Trip { courier, host: Baker.all[at] })
  var duties = plan(jobs, Workshop.new(Web.new(1), 1), inbox, trip), served = Set<Baker>()
  if trip is some(booked) {
    expect duties.remove(Int(booked.courier)).task == :deliver(booked.host)
    served.add(booked.host)
  }

  told = duties.filter(duty => orders[Int(duty.who)] is not none)
  choosers = duties.filter(duty => orders[Int(duty.who)] is none)
  for at, duty in told + choosers {
    if duty.task is :visit(number) {
      if at >= told.size { expect hosts[number - 1].any(baker => not served.has(baker)) }
      served.extend(hosts[number - 1])
    } else {
      expect duty.task == :idle and at >= told.size
      expect hosts.all(bakers => bakers.all(baker => served.has(baker)))
    }
  }
}

test "a courier keeps a complaint just if the week has left it at the same stage" {
  (was, now, is_kept): (Status, Status, Bool) = each(
    (:open, :open, true),
    (:open, :vanished, false),
    (:open, :unshipped, false),
    (:vanished, :vanished, true),
    (:vanished, :unshipped, false),
    (:uninstalled([:pym, :gus]), :uninstalled([:gus]), true),
    (:uninstalled([:pym]), :closed, false),
  )
  before = Complaint { number: 1, fault: :epoch, letters: [], status: was }
  job = Job.complaints(Lead { number: 1, hunch: :clock })
  expect job_after_trip(job, [], [before], [Complaint { ..before, status: now }])
    == if is_kept { job } else { :complaints(none) }
}
