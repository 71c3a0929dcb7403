// The show that's being made, and its arrangement.
import ../rules/arrangement { Arrangement }
import ../rules/examples { Example }

pub var show = Example.breakfast.show()

pub live tune = @show.tune
pub live timeline = @show.timeline
pub live arranged = Arrangement(@show)
