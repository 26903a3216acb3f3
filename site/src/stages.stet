// What a fault's stage tells the page, which can't call the server's own functions.
import ../../src/model/evidence { Stage }

pub fn is_closed(stage: Stage) -> Bool { stage is :closed | :fixed }
