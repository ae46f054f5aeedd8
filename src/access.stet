// Who may do what. A handler's first parameter is one of these, or a plain `SignedIn`.
import json { Json }
import server/http
import server/verbs

// Whoever joins is pending until a planner lets them in, or any stranger could fill the quay. Each
// role includes those before it, and is saved as its position, so add new ones at the end.
pub type Role = pending | agent | planner
pub Role is Json

pub const agent_role = 1
pub const planner_role = 2
expect Int(Role.agent) == agent_role and Int(Role.planner) == planner_role

pub type Agent = verbs.HasRole<Text, agent_role>
pub type Planner = http.Staff<Text>
