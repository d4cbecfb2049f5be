// Keeps the one run, whether it's being played or has been set aside.
import ./run { Run }

pub var run: Run? = none
pub live unfinished: Run? = if @run is some(run) and not run.is_over() { run } else { none }

pub fn keep(latest: Run) { @run = latest }
