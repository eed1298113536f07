// A bid for one project.
import ./estimate { Estimate }
import ./sheet { Name, Sheet }

pub data Details { project: Name, client: Name, due: Moment }

pub data Bid { details: Details, sheet: Sheet = Sheet {} }

pub fn Bid.estimate(self) -> Estimate { Estimate(@sheet) }
