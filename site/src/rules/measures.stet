// The four costs. An amount of any of them is a whole number of tenths, so that sums are exact.

pub table Measure | label: Str | unit: Str {
  rebuilds        | "Rebuilds" | "builds"
  labor           | "Labor"    | "hours"
  download        | "Download" | "MB"
  waiting         | "Waiting"  | "days"
}

// One value for each of the four costs.
pub data Each<T> { rebuilds: T, labor: T, download: T, waiting: T }

pub fn Each.get(self, measure: Measure) -> read T {
  match measure {
    :rebuilds => @rebuilds
    :labor => @labor
    :download => @download
    :waiting => @waiting
  }
}

pub fn Each.set(edit self, measure: Measure, take value: T) {
  match measure {
    :rebuilds => @rebuilds = value
    :labor => @labor = value
    :download => @download = value
    :waiting => @waiting = value
  }
}
