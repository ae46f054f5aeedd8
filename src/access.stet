// Who may do what. A handler's first parameter is one of these, or a plain `SignedIn`.
import server/http

pub const planner_role = 2

pub type Planner = http.Staff<Text>
