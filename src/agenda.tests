type Change = start(tick: u8) | hand_over(tick: u8) | go_idle

test "the first event is the earliest of the cores'" (size: u8, changes: List<(u8, Change)>) {
  cores = Int(size) % 9 + 1
  var agenda = Agenda.new(cores), events: List<Event?> = List.filled(cores, none)
  for (number, change) in changes {
    core = Int(number) % cores
    events[core] = match change {
      :start(tick) => Event { tick: tick % 4, core }
      :hand_over(tick) => Event { tick: tick % 4, core, hand_to: 0 }
      :go_idle => none
    }

    if events[core] is some(event) { agenda.set(event) } else { agenda.clear(core) }
    pending = events.filter_map(event => event)
    expect agenda.get(core) == events[core]
    expect agenda.first() == pending.sorted_by(event => (event.tick, event.hand_to is none)).get(0)
  }
}
