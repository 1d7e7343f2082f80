// The bench that's open, and all that follows from it.
import ../rules/examples
import ../rules/layout
import ../rules/run { Run }

pub var bench = examples.all[0].bench()

pub live played = Run(@bench)
pub live rows = layout.lay_out(@played)
