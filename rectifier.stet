// Settles a pipeline's monthly cathodic protection record from rectifier logs and the coupon
// readings that remote monitors upload.

pub module

import ./src/audit
import ./src/calendar

pub type Audit = audit.Audit
pub type Amps = audit.Amps
pub type TargetAmps = audit.TargetAmps
pub type UtcOffset = calendar.UtcOffset
pub type State = audit.State
