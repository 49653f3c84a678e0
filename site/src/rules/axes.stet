// A scale of times, in round hundreds of milliseconds.

const most_steps = 5

pub data Axis { low: Int, high: Int, step: Int }

pub fn spanning(times: [Int]) -> Axis? {
  (least, most) = (try times.min(), try times.max())
  step = max((most - least).ceil_div(100 * most_steps), 1) * 100
  Axis { low: least.floor_div(step) * step, high: (most.floor_div(step) + 1) * step, step }
}

pub fn Axis.ticks(self) -> List<Int> {
  List.filled_by((@high - @low) / @step + 1, at => @low + at * @step)
}

pub fn Axis.percent(self, ms: Int) -> F64 { 100.0 * F64(ms - @low) / F64(@high - @low) }
