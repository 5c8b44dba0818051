// A row of the comparison and of its export: a design under a name, with its results.
import ./design { Design }
import ./study { Study }

pub data Entry { name: Text, study: Frozen<Study> }

pub fn Entry.plan(self) -> read Design { @study.settled.plan }
