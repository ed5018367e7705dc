// What vets' visits mean for a case.
import json { Json }
import sql { Row }

pub type Result = clear | infected
pub Result is Json
pub Result is Row
