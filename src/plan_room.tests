import ./min_plus { TooLong }

data Job { bytes: u8, ms: u8, is_too_long: Bool }

shared type Tally { used: Int = 0, order: List<Int> = [] }

shared port Tallies = Tally { enter, leave }

fn Tally.enter(edit self, job: Int, bytes: Int) -> Int {
  @order.push(job)
  @used += bytes
  @used
}

fn Tally.leave(edit self, bytes: Int) { @used -= bytes }

test "plans never take more than the room, and each gets in, in turn" (jobs: List<Job>)
    with PlanRoom = Room(255), Tallies = Tally {} {
  tasks.each_index(jobs.size, i => {
    Job { bytes, ms, is_too_long } = jobs[i]
    with_room(bytes, () => {
      expect Tallies.enter(i, bytes) <= 255
      _ = tasks.sleep(Duration.from_ms(ms))
      Tallies.leave(bytes)
      if is_too_long { fail TooLong {} }
    }) catch TooLong(_) {}
  })

  expect Tallies.order == List.filled_by(jobs.size, i => i) and PlanRoom.used == 0
}

test "plans that fit together are made at once" with PlanRoom = Room(10) {
  start = Clock.monotonic()
  tasks.each_index(4, _ => with_room(5, () => _ = tasks.sleep(1s)))
  expect Clock.monotonic() - start == 2s
}
