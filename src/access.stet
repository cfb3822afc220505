// Who may call: operators, who look after the fleet, and agents, who carry out moves.
import error
import settings
import server/auth
import server/config
import server/http { Request, Response }
import server/saved_state
import ./state { State, database }

pub const agent_role = 0
pub const operator_role = 1

pub type Operator = http.Staff<Text>

// Makes an operator's change. The router has checked the role already, but by a setting that the
// proof of the rules can't see.
pub inline fn write_as(
  operator: Operator,
  request: Request,
  change: saved_state.Edit<State, Response>,
) -> Response {
  database.write(request, operator, (state, tx) => {
    if tx.role != operator_role { fail error.forbidden() }
    change(edit state, edit tx)
  })
}

pub type Tokens { operators: config.Tokens, agents: config.Tokens }

pub fn tokens_from_env() -> Tokens {
  operators = config.tokens_from_env("OPERATOR_TOKENS")
  agents = config.tokens_from_env("AGENT_TOKENS")

  // A move belongs to an agent's name, so an operator with that name would count as its agent.
  if agents.overlaps(operators) or agents.names().any(name => operators.has(name)) {
    fail settings.invalid("AGENT_TOKENS", "shares a name or a token with OPERATOR_TOKENS")
  }

  Tokens { operators, agents }
}

pub fn Tokens.sign_in(self, request: http.SignInRequest) -> auth.SignIn<Text> {
  if auth.verify_token(request.bearer(), @operators) is some(operator) {
    return auth.by_proof(operator, operator_role)
  }

  auth.by_proof(auth.verify_token(request.bearer(), @agents), agent_role)
}
