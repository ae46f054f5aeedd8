// Who may do what. A handler's first parameter is one of these, or a plain `SignedIn`.
import json { Json }
import server/http
import server/verbs

// Whoever joins is pending until a planner lets them in, or any stranger could fill the quay. Each
// role includes those before it, and is saved as its position, so add new ones at the end.
pub type Role = pending | agent | planner | admin
pub Role is Json

pub const agent_role = 1
pub const planner_role = 2
pub const admin_role = 3
expect Int(Role.agent) == agent_role and Int(Role.planner) == planner_role
expect Int(Role.admin) == admin_role

pub type Agent = verbs.HasRole<Text, agent_role>
pub type Planner = http.Staff<Text>

// Who is asking. Only this module can make one, so a handler can't ask as someone else.
pub check Viewer { pub readonly id: Text, pub readonly role: Int }

pub fn as_agent(agent: Agent) -> Viewer { Viewer { id: agent.caller.id, role: agent.caller.role } }

pub fn as_planner(planner: Planner) -> Viewer { Viewer { id: planner.id, role: planner.role } }

pub fn Viewer.is_planner(self) -> Bool { @role >= planner_role }

pub fn Viewer.may_manage(self, agent_id: Str) -> Bool { @is_planner() or agent_id == @id }
