// Counts the dropped terminals in each period of a run, such as each minute or each hour.
import ./handover { Cause }

// Each terminal counts once in a period, however many of its steps it was dropped at.
pub data Period<T> {
  start: Duration,
  dropped: Size = 0,
  no_free_slot: Size = 0,  // How many of those found every satellite in view full.
  totals: T,               // Whatever else is added up for the period.
}

// Periods have to come in order, since only the last one remembers who has been counted.
pub type Periods<T> {
  pub readonly list: List<Period<T>> = [],
  dropped: Set<Size> = Set(),
  with_no_free_slot: Set<Size> = Set(),
}
  claim if @list.last() is some(period) {
    period.dropped == @dropped.size and period.no_free_slot == @with_no_free_slot.size
  }

// Whether the last period has this start, and counts the terminal as dropped for this cause.
pub spec fn Periods.has_counted(self, terminal: Size, cause: Cause, start: Duration) -> Bool {
  @list.last()?.start == start
    and @dropped.has(terminal)
    and (cause is :none_in_view or @with_no_free_slot.has(terminal))
}

pub fn Periods.new<T>() -> Periods<T> { Periods {} }

// Begins a period with this start and these totals, unless that's already the last one.
pub fn Periods.enter(edit self, start: Duration, take totals: T) {
  if @list.last()?.start == start { return }
  @list.push(Period { start, totals })
  @dropped = Set()
  @with_no_free_slot = Set()
}

// Counts the terminal as dropped in the last period.
pub fn Periods.count_drop(edit self, terminal: Size, cause: Cause) {
  @dropped.add(terminal)
  if cause is :no_free_slot { @with_no_free_slot.add(terminal) }

  edit period = @list[@list.size - 1]
  period.dropped = @dropped.size
  period.no_free_slot = @with_no_free_slot.size
}

pub fn Periods.last_totals(self) -> edit T { @list[@list.size - 1].totals }
