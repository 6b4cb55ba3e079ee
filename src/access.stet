// Who may do what. A handler learns which file it's about only from one of the callers here.
import error
import settings
import server/auth
import server/config
import server/http { SignedIn }
import server/saved_state { Tx }
import server/verbs { NoDatabase }
import ./state { name_rule, FileKey, Name }

// Roles aren't ranked: an operator can't upload or report.
table Role  | number: Int {
  publisher | 1
  edge      | 2
  operator  | 3
}

pub type Tokens { lists: List<(Role, config.Tokens)> }

pub fn tokens_from_env() -> Tokens {
  publishers = config.tokens_from_env("PUBLISHER_TOKENS")
  edges = config.tokens_from_env("EDGE_TOKENS")
  operators = config.tokens_from_env("OPERATOR_TOKENS")
  if publishers.names().any(name => Name.of(name) is none) {
    fail settings.invalid("PUBLISHER_TOKENS", "has a name that can't be part of a file's path")
  }

  if have_any_in_common(edges, publishers) {
    fail settings.invalid("EDGE_TOKENS", "shares a name or a token with another role")
  }

  if have_any_in_common(operators, publishers) or have_any_in_common(operators, edges) {
    fail settings.invalid("OPERATOR_TOKENS", "shares a name or a token with another role")
  }

  Tokens { lists: [(:publisher, publishers), (:edge, edges), (:operator, operators)] }
}

fn have_any_in_common(some_tokens: config.Tokens, others: config.Tokens) -> Bool {
  some_tokens.overlaps(others) or some_tokens.names().any(name => others.has(name))
}

pub fn sign_in(request: http.SignInRequest, tokens: Tokens) -> auth.SignIn<Text> {
  for (role, list) in tokens.lists {
    if auth.verify_token(request.bearer(), list) is some(proof) {
      return auth.by_proof(proof, role.number)
    }
  }

  :unknown
}

fn require_role(by: SignedIn<Text>, role: Role) {
  if by.role != role.number { fail error.forbidden("your role may not do that") }
}

// The store's rules ask these of every change, in case a route takes the wrong kind of caller.
pub fn is_by_owner(tx: Tx, key: FileKey) -> Bool {
  tx.role == Role.publisher.number and tx.user_id == key.publisher
}

pub fn is_by_edge(tx: Tx) -> Bool { tx.role == Role.edge.number }

pub fn is_by_operator(tx: Tx) -> Bool { tx.role == Role.operator.number }

// A name that's read with the rest of the path would get 404 before its owner could be told why.
data UploadPath { publisher: Name, name: http.Later<Name> }

// The publisher whose name is in the path.
pub check Owner { pub by: SignedIn<Text>, pub key: FileKey }

pub Owner is verbs.Caller<Text> {
  checks = ["publisher", "owner"]

  fn admit(take by: SignedIn<Text>, given: UploadPath, edit _tx: NoDatabase) -> Owner {
    name = given.name.read() catch e {
      if by.role != Role.publisher.number or by.id != given.publisher { fail e }
      fail error.bad_request("a file's name {name_rule}", code: "bad_name")
    }

    require_role(by, :publisher)
    if by.id != given.publisher { fail error.forbidden("upload under your own name") }
    Owner { by, key: FileKey { publisher: given.publisher, name } }
  }
}

// An edge, an operator or the file's own publisher. To other publishers, the file doesn't exist.
pub check Reader { pub key: FileKey }

pub Reader is verbs.Caller<Text> {
  checks = ["not another publisher"]
  may_write = false

  fn admit(take by: SignedIn<Text>, given: FileKey, edit _tx: NoDatabase) -> Reader {
    if not sees_every_file(by) and by.id != given.publisher { fail error.not_found() }
    Reader { key: given }
  }
}

pub fn sees_every_file(by: SignedIn<Text>) -> Bool {
  by.role == Role.edge.number or by.role == Role.operator.number
}

pub check Edge { pub by: SignedIn<Text>, pub key: FileKey }

pub Edge is verbs.Caller<Text> {
  checks = ["edge"]

  fn admit(take by: SignedIn<Text>, given: FileKey, edit _tx: NoDatabase) -> Edge {
    require_role(by, :edge)
    Edge { by, key: given }
  }
}

pub check Operator { pub by: SignedIn<Text>, pub key: FileKey }

pub Operator is verbs.Caller<Text> {
  checks = ["operator"]

  fn admit(take by: SignedIn<Text>, given: FileKey, edit _tx: NoDatabase) -> Operator {
    require_role(by, :operator)
    Operator { by, key: given }
  }
}

// An operator, on a route that's about no one file.
pub check ServiceOperator { pub by: SignedIn<Text> }

pub ServiceOperator is verbs.Caller<Text> {
  checks = ["operator"]

  fn admit(take by: SignedIn<Text>, _given: (), edit _tx: NoDatabase) -> ServiceOperator {
    require_role(by, :operator)
    ServiceOperator { by }
  }
}
