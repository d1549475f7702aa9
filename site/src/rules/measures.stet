// The four costs. An amount of any of them is a whole number of tenths, so that sums are exact.

pub table Measure | label: Str | unit: Str {
  rebuilds        | "Rebuilds" | "builds"
  labor           | "Labor"    | "hours"
  download        | "Download" | "MB"
  waiting         | "Waiting"  | "days"
}

// One value for each of the four costs.
pub data Each<T> { rebuilds: T, labor: T, download: T, waiting: T }

pub fn Each.get(self, measure: Measure) -> read T {
  match measure {
    :rebuilds => @rebuilds
    :labor => @labor
    :download => @download
    :waiting => @waiting
  }
}

// Most claims read a cost or a weight through `get`, so they'd all share a slip in it.
pub proof fn each_measure_has_its_own_field(values: Each<Int>) {
  claim values.get(:rebuilds) == values.rebuilds and values.get(:labor) == values.labor
  claim values.get(:download) == values.download and values.get(:waiting) == values.waiting
}

pub fn Each.set(edit self, measure: Measure, take value: T) {
  match measure {
    :rebuilds => @rebuilds = value
    :labor => @labor = value
    :download => @download = value
    :waiting => @waiting = value
  }
}
