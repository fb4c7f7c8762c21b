// The study that's open.
import ./sample

pub var study = sample.years()
