// Turns what was wrong with a message into the faults that its report lists.

import ./budget { Budget }
import ./layout { Layout, Record }
import ./links { Link, Problem }

// A field that didn't parse, and where it starts. It's named as in "Payment.payee".
pub data Fault { field: Text, at: Size, problem: Problem }

const fault_size = 40

// A fault's name is a block of its own, which an allocator rounds up and puts a header on.
const name_overhead = 32

Fault is Shown {
  fn text(self) -> Text { "{@field} at byte {@at} {@problem.description}" }
}

// Whether a walk can find this problem. Only scrub.stet reports the budget, and only a full size
// can show a cut.
pub spec fn can_find(problem: Problem, message: [u8], full_size: Int) -> Bool {
  problem != :over_budget and (message.size < full_size or problem is not :cut_short | :shortened)
}

// A link that was dropped with no problem of its own was overlapped.
pub fn faults_of(layout: Layout, losses: [Link], edit budget: Budget) -> List<Fault> {
  proved require every link in losses { link.name < layout.names.size }

  claim never panics
  claim if succeeds { result.is_empty() == losses.is_empty() }
  claim if succeeds {
    every fault in result {
      any link in losses { fault.problem == (link.problem else :overlapped) }
    }
  }

  for link in losses {
    budget.pay(fault_size + layout.names[link.name].size + name_overhead)
  }

  var faults = losses.map(link => {
    Fault { field: layout.names[link.name], at: link.at, problem: link.problem else :overlapped }
  })

  budget.pay_for_sort(faults.size, fault_size)
  faults.sort_by(fault => (fault.at, fault.field[..], Int(fault.problem)))
  faults.dedup()
  faults
}

// Puts the fault of a root that isn't all inside the message ahead of the others.
pub fn add_root_fault(
  edit faults: List<Fault>,
  root: Record,
  problem: Problem,
  edit budget: Budget,
) {
  // The list has no spare room, so this doubles it.
  budget.pay((faults.size + 1) * fault_size + root.name.size + name_overhead)
  faults.insert(0, Fault { field: root.name, at: 0, problem })
}
