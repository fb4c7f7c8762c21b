// A schedule is one product's offer days in one promotion. It's empty for a plain neighbor.
import ./days { Span }

// Which of a promotion's figures a product's day goes to.
pub type Role = bump | dip | neighbor

pub data Schedule { spans: List<Span> }

pub fn Schedule.role(self, day: Int) -> Role {
  claim (result == :bump) == any span in @spans { span.first <= day <= span.last }
  claim (result == :neighbor) == every span in @spans { day < span.first }

  if @spans.any(span => span.has(day)) { return :bump }
  if @spans.any(span => span.first <= day) { :dip } else { :neighbor }
}

// How many days have this role, from `first` up to but not including `end`.
pub spec fn Schedule.count_as(self, role: Role, first: Int, end: Int) -> Int {
  decreases max(end - first, 0)

  if end <= first { return 0 }
  day = end - 1
  found: Role = if any span in @spans { span.first <= day <= span.last } {
    :bump
  } else if every span in @spans { day < span.first } {
    :neighbor
  } else {
    :dip
  }

  @count_as(role, first, day) + if found == role { 1 } else { 0 }
}

pub proof fn each_day_has_one_role(schedule: Schedule, first: Int, end: Int) {
  decreases max(end - first, 0)
  claim schedule.count_as(:bump, first, end)
      + schedule.count_as(:dip, first, end)
      + schedule.count_as(:neighbor, first, end)
    == max(end - first, 0)

  if end > first { each_day_has_one_role(schedule, first, end - 1) }
}

pub fn Schedule.days_as(self, role: Role, span: Span) -> List<Int> {
  claim every day in result { span.has(day) and @role(day) == role }
  claim every day in span.first..=span.last { result.has(day) == (@role(day) == role) }
  claim result.all_distinct(day => day)
  claim result.size == @count_as(role, span.first, span.last + 1)

  var found = List<Int>()
  for day in span.first..=span.last {
    invariant found.all_distinct(it => it) and every it in found { it < day }

    if @role(day) == role { found.push(day) }
  }

  found
}

// The same days as `days_as`, in unbroken runs.
pub fn Schedule.runs_as(self, role: Role, span: Span) -> List<Span> {
  days.runs(@days_as(role, span))
}
