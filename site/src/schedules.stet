// A schedule is one product's offer days in one promotion. It's empty for a plain neighbor.
import ./days { Span }

// Which of a promotion's figures a product's day goes to.
pub type Role = bump | dip | neighbor

pub data Schedule { spans: List<Span> }

pub fn Schedule.role(self, day: Int) -> Role {
  claim (result == :bump) == any span in @spans { span.first <= day <= span.last }
  claim (result == :neighbor) == every span in @spans { day < span.first }

  if @spans.any(span => span.has(day)) { return :bump }
  if @spans.any(span => span.first < day) { :dip } else { :neighbor }
}

pub fn Schedule.days_as(self, role: Role, span: Span) -> List<Int> {
  claim every day in result { span.has(day) and @role(day) == role }
  claim every day in span.first..=span.last { result.has(day) == (@role(day) == role) }
  claim result.all_distinct(day => day)

  var found = List<Int>()
  for day in span.first..=span.last {
    if @role(day) == role { found.push(day) }
  }

  found
}

// The same days as `days_as`, in unbroken runs.
pub fn Schedule.runs_as(self, role: Role, span: Span) -> List<Span> {
  var runs = List<Span>()
  for day in @days_as(role, span) {
    if edit runs.last() is some(run) and run.last == day - 1 {
      run.last = day
    } else {
      runs.push(Span { first: day, last: day })
    }
  }

  runs
}
