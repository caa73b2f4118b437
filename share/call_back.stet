// What logging a call does to a school's day to call back, for both the page and the server. A day
// that's after today has been promised to the school.
import time { Date }

// To leave it is to keep a promised day, and to drop one that has come.
pub type Choice = leave | clear | change(Date)

// A call clashes if it would clear or change a promised day that its caller wasn't shown. It's then
// refused with this code.
pub const clash_code = "new_call_back"
