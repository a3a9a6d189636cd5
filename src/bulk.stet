// Work that grows with a machine's size. All moves share one core, and another machine may be
// paused at any time, so such work is done on another thread or in small steps.
import cores
import tasks
import ./priority { Waiter }
import ./reasons { Reason }

// This many take about a millisecond.
const pages_in_step = 32_768

// Does `work`, which goes through this many pages. Its result is copied on the core in one step.
pub inline fn aside<R: Copy + Owned>(pages: Size, work: pure fn() -> R) -> R {
  if pages > pages_in_step {
    if take cores.compute(work) is some(done) { return done }

    // Otherwise the threads were too busy for a caller that has a deadline.
    if tasks.is_canceled() { fail Reason.canceled }
  }

  work()
}

// The same, for a result that may be too long for that.
pub inline fn list_aside<T: Copy + Owned>(pages: Size, work: pure fn() -> List<T>) -> List<T> {
  if pages <= pages_in_step { return work() }
  copy_in_steps(aside(pages, () => Frozen.of(work())).value)
}

fn copy_in_steps<T: Copy + Owned>(items: [T]) -> List<T> {
  claim if succeeds { identical(result[..], items) }

  var list = List<T>()
  list.reserve_exact(items.size)
  while list.size < items.size {
    invariant list.size <= items.size and identical(list[..], items[..list.size])

    list.extend(items[list.size..].first_items(pages_in_step))
    if not tasks.yield_now() { fail Reason.canceled }
  }

  list
}

// Makes a table with an entry for each page.
pub fn filled<T: Copy + Owned>(count: Size, entry: T, edit waiter: Waiter) -> List<T> {
  claim if succeeds {
    result.size == count and every item in result { identical(item, entry) }
  }

  claim waiter.has_noted_waits(old waiter)

  var table = List<T>()
  table.reserve_exact(count)
  loop {
    table.grow_by(min(count - table.size, pages_in_step), entry)
    if table.size == count { return table }
    if not tasks.yield_now() { fail Reason.canceled }
    waiter.give_way()
  }
}
