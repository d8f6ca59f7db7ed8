fn roster_with(hours: [Int]) -> Roster {
  var roster = Roster.new(hours.size)
  for pump, count in hours { roster.add_run_time([pump], 1h * count) }

  roster
}

fn next_lead(hours: [Int]) -> Pump? {
  var roster = roster_with(hours)
  roster.pass_lead()
  roster.lead
}

test "the lead passes to the fewest hours, and a tie goes to the lowest number" {
  expect next_lead([5, 3, 4]) == 1
  expect next_lead([5, 3, 3, 3]) == 1
  expect next_lead([2, 2]) == 0
  expect next_lead([9, 8, 7, 6]) == 3
}

test "only the pumps that run gain hours" {
  var roster = roster_with([1, 1, 1])
  roster.add_run_time([2, 0], 30m)
  expect roster.records[..3].map(record => record.run_time) == [90m, 1h, 90m]
}

test "a pump that's out for service is skipped, and doesn't take the lead back as it returns" {
  var roster = roster_with([1, 3, 2])
  roster.set_out_for_service(0, true)
  expect roster.lead == 2
  roster.pass_lead()
  expect roster.lead == 2
  roster.set_out_for_service(0, false)
  expect roster.lead == 2
  roster.pass_lead()
  expect roster.lead == 0
}

test "with every pump out there's no lead, until one returns" {
  var roster = roster_with([1, 2])
  for pump in 0..2 { roster.set_out_for_service(pump, true) }

  expect roster.lead is none and roster.next_to_start([true; max_pumps]) is none
  roster.set_out_for_service(1, false)
  expect roster.lead == 1
}

test "the lead starts first, and then the lag with the fewest hours" {
  roster = roster_with([9, 3, 2])
  expect roster.next_to_start([true, true, true, true]) == 0
  expect roster.next_to_start([false, true, true, true]) == 2
  expect roster.next_to_start([false, true, false, true]) == 1
  expect roster.next_to_start([false, false, false, true]) is none
}

test "a pump that's removed gives up the lead, and keeps its hours" {
  var roster = roster_with([3, 2, 1])
  roster.pass_lead()
  roster.set_pump_count(2)
  expect roster.lead == 1 and not roster.is_available(2)
  roster.set_pump_count(4)
  expect roster.lead == 1 and roster.records[..].map(record => record.run_time) == [3h, 2h, 1h, 0s]
}

test "a lead that fails or trips hands over, and is like one that's put back once that ends" {
  var roster = roster_with([1, 3, 2])
  roster.set_fault(0, each(Fault.all))
  expect roster.lead == 2
  roster.pass_lead()
  expect roster.lead == 2
  roster.set_fault(0, none)
  expect roster.lead == 2
  roster.pass_lead()
  expect roster.lead == 0
}

test "a pump is only available again once it's both back in service and free of faults" {
  var roster = roster_with([1, 2])
  fault = each(Fault.all)
  for pump in 0..2 {
    roster.set_fault(pump, fault)
    roster.set_out_for_service(pump, true)
  }

  roster.set_fault(0, none)
  roster.set_out_for_service(1, false)
  expect roster.lead is none and roster.fault(1) == fault
  roster.set_fault(1, none)
  expect roster.lead == 1
}
