type Count = Int where 0 <= it <= 6
type Step = arrive(Count) | handle(Count) | join

test "a message dates from its first byte, however the input is split" (steps: List<Step>) {
  var backlog = Backlog(), arrivals = List<HutTime>()  // a time for each byte
  for time, step in steps {
    match step {
      :arrive(size) => {
        backlog.add(size, time)
        arrivals.grow_by(size, time)
      }
      :handle(size) => if 0 < size <= arrivals.size {
        expect backlog.remove(size) == arrivals[0]
        arrivals.remove_range(0, size)
      }
      :join => if arrivals.first() is some(began) {
        backlog.join()
        arrivals = List.filled(arrivals.size, began)
        expect backlog.chunks.size == 1
      }
    }

    expect backlog.chunks.is_empty() == arrivals.is_empty()
  }
}
