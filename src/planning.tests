import ./bakers { Baker }
import ./product { Web }
import ./session { Session }
import ./typing { type_in, weeks }

// There are just four customers, so that complaints often share them.
type Customer = Int where 0 <= it <= 3
type Waiting = List<Customer> where it.size > 0
type Backlog = List<Waiting> where it.size > 0

test "a house call that's chosen is needed, and nobody idles while a customer is left waiting" (
  backlog: Backlog,
  orders: [u8?; 3],
  booking: (Programmer, Customer)?,
) {
  hosts = backlog.map(waiting => Set.of(waiting.map(at => Baker.all[at])).keys())
  inbox = List.filled_by(hosts.size, at => {
    Complaint { number: at + 1, fault: :epoch, letters: [], status: :uninstalled(hosts[at]) }
  })

  jobs = Map.of(Programmer.all, who => {
    (who, Job.complaints(orders[Int(who)].map(order => Lead { number: order % inbox.size + 1 })))
  })

  delivery = booking.map(((courier, at)) => Delivery { courier, host: Baker.all[at] })
  var duties = plan(jobs, Workshop.new(Web.new(1), 1), inbox, delivery), served = Set<Baker>()
  if delivery is some(booked) {
    expect duties.remove(Int(booked.courier)).task == :house_call(:delivery(booked.host))
    served.add(booked.host)
  }

  told = duties.filter(duty => orders[Int(duty.who)] is not none)
  choosers = duties.filter(duty => orders[Int(duty.who)] is none)
  for at, duty in told + choosers {
    if duty.task is :house_call(:complaint(number)) {
      if at >= told.size { expect hosts[number - 1].any(baker => not served.has(baker)) }
      served.extend(hosts[number - 1])
    } else {
      expect duty.task == :idle and at >= told.size
      expect hosts.all(bakers => bakers.all(baker => served.has(baker)))
    }
  }
}

test "a courier keeps a complaint just if the week has left it at the same stage" {
  (was, now, is_kept): (Status, Status, Bool) = each(
    (:open, :open, true),
    (:open, :vanished, false),
    (:open, :unshipped, false),
    (:vanished, :vanished, true),
    (:vanished, :unshipped, false),
    (:uninstalled([:pym, :gus]), :uninstalled([:gus]), true),
    (:uninstalled([:pym]), :closed, false),
  )
  before = Complaint { number: 1, fault: :epoch, letters: [], status: was }
  job = Job.complaints(Lead { number: 1, hunch: :clock })
  expect job_after_delivery(job, [], [before], [Complaint { ..before, status: now }])
    == if is_kept { job } else { :complaints(none) }
}

fn shows_plan(reply: Str, mina: Str, otto: Str, priya: Str) -> Bool {
  reply.ends_with("Next week: Mina {mina}\n           Otto {otto}\n           Priya {priya}\n")
}

test "the plan warns of builders whose part will be finished, when there's no other" {
  var session = Session.new(1)
  plan = type_in(edit session, weeks(9))
  expect shows_plan(plan, "builds orders", "has NOTHING TO DO", "has NOTHING TO DO")
  report = type_in(edit session, "otto tests, next")
  expect report.contains("Mina finished orders!") and report.contains("Otto wrote tests")
  expect report.contains("Priya had nothing to do")
}

test "a builder whose part will be finished takes another, even if the player named it" {
  var session = Session.new(1)
  plan = type_in(edit session, weeks(12) + each("", "priya features invoices"))
  expect shows_plan(plan, "builds invoices", "builds vans", "builds vans")
  report = session.respond("next")
  expect report.contains("Mina finished invoices!")
  expect report.contains("Otto worked on vans (33%)")
  expect report.contains("Priya worked on vans (50%)")
}

test "the plan counts a tangle, and a cleanup of it earlier in the week" {
  var session = Session.new(1)
  plan = type_in(edit session, "{weeks(8)} priya tests, next, mina tests, next, priya features")
  expect session.game.workshop.percent_built(:orders) == 86
  expect plan.ends_with("Otto builds orders\n           Priya builds orders\n")
  replanned = session.respond("mina cleanup money")
  expect shows_plan(replanned, "cleans up money", "builds orders", "has NOTHING TO DO")
  expect session.respond("next").contains("Otto finished orders!")
}
