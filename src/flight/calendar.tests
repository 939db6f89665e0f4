type Tick = Int where 0 <= it < 4
type Call = push(Tick, Int) | pop(Tick)

test "it agrees with a list for each tick, and reuses its entries" (calls: List<Call>) {
  var calendar = Calendar<Int>.new(), lists = List.filled(4, List<Int>()), most_held = 0
  for call in calls {
    match call {
      :push(tick, item) => {
        calendar.push(tick + calendar_size, item)
        lists[tick].push(item)
      }
      :pop(tick) => expect calendar.pop(tick) == lists[tick].pop()
    }

    most_held = max(most_held, lists.sum(list => list.size))
    expect calendar.entries.size == most_held
  }
}
