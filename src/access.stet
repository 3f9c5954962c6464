// Who may do what.
import server/verbs

// Everyone else is a shopper. An organizer may also do whatever a reviewer may.
pub const reviewer_role = 1
pub const organizer_role = 2

pub type Organizer = verbs.HasRole<Text, organizer_role>
