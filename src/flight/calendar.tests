type Tick = Int where 0 <= it < 4
type Call = push(Tick, Held) | pop(Tick)

test "it agrees with a list for each tick, and reuses its entries" (calls: List<Call>) {
  var calendar = Calendar<Held>.new(), lists = List.filled(4, List<Held>()), most_held = 0
  for call in calls {
    match call {
      :push(tick, held) => {
        calendar.push(tick + calendar_size, held)
        lists[tick].push(held)
      }
      :pop(tick) => expect calendar.pop(tick) == lists[tick].pop()
    }

    most_held = max(most_held, lists.sum(list => list.size))
    expect calendar.entries.size == most_held
  }
}
