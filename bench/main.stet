// Times a library of 100,000 books, which takes about two minutes to make.
import ./trial

fn main() { trial.run(100_000) }
