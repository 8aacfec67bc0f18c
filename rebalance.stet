// Evens out lopsided labeled data, by drawing new records between rare neighbors and thinning
// common ones. Both concentrate on the borders between classes.

pub module

import ./core/records

pub type Record = records.Record
pub type BadRecord = records.BadRecord
pub type Flaw = records.Flaw
