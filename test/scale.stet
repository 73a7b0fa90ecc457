// Runs the built package on a library that's large enough to be searched on several cores.
import ../bench/trial

fn main() { trial.run(5000) }
