// Who may join. The service can't tell who is behind an account, so whoever runs the game can hand
// each player one code.
import error
import settings
import sha256
import server/account
import server/http { Request }
import ./state { State }

// Codes are hashed as they're read, so no other module has one to show, log or save.
pub type CodeHash = [u8; 32]

pub type Admission = open | by_invitation(listed: Set<CodeHash>)

pub fn Admission.from_settings() -> Admission {
  list = settings.secret("INVITATIONS") else return :open
  Admission.parse(list.expose()) else fail settings.invalid(
    "INVITATIONS",
    "it must list codes of 16 to 64 ASCII letters, digits or hyphens, with commas between them",
  )
}

// Returns none if the list has a bad code, or no code at all.
fn Admission.parse(list: Str) -> Admission? {
  codes = list.split(',').map(item => item.trim()).filter(item => not item.is_empty())
  if codes.is_empty() or not codes.all(is_code) { return none }
  :by_invitation(Set.of(codes.map(code => sha256.sha256(code))))
}

fn is_code(text: Str) -> Bool {
  16 <= text.size <= 64 and text.bytes.all(byte => byte is 'a'..='z' | 'A'..='Z' | '0'..='9' | '-')
}

// A value that can't be read as a code, such as a number, counts as a missing one.
pub fn sent_with(request: Request) -> CodeHash? {
  code = account.text_if_sent(request, "invitation") catch error.Error { status: 400, .. } { none }
  sha256.sha256(try code)
}

// Returns the code that joining would use up, which is none in an open game.
pub fn Admission.check(self, state: State, sent: CodeHash?) -> CodeHash? {
  :by_invitation(listed) = self else return none
  if sent is some(code) and listed.has(code) and not state.used_invitations.has(code) {
    return code
  }

  fail error.forbidden("You need an unused invitation to join.", code: "needs_invitation")
}

// Call this in the change that makes the account, so that both are saved or neither is.
pub fn Admission.admit(self, edit state: State, sent: CodeHash?) {
  claim if self is :by_invitation(listed) {
    succeeds
      == (sent is some(code)
        and listed.has(code)
        and (old state).used_invitations.row(code) is none)
  } else {
    succeeds
  }

  claim every code: CodeHash {
    (state.used_invitations.row(code) is not none)
      == ((old state).used_invitations.row(code) is not none
        or (succeeds and self is :by_invitation(_) and sent == code))
  }

  claim identical(state, State { ..old state, used_invitations: state.used_invitations })

  if @check(state, sent) is some(code) { state.used_invitations.insert(code, ()) }
}
